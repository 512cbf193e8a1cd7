// Reads the values of --means and --replaced.
import ./addresses { Hardware }
import ./history { History }
import ./scenes { SceneFile }

pub data Refusal { option: Text, argument: Text, problem: Problem }

pub type Problem =
  | not_of_form(Text)
  | not_an_entry(Text)
  | unlisted(Text)
  | shared_name(Text, List<Hardware>)
  | two_readings
  | contradicts(Text)

pub Refusal is Shown {
  fn text(self) -> Text {
    reason: Text = match @problem {
      :not_of_form(form) => "it isn't of the form {form}"
      :not_an_entry(line) => "the scene file's line {line} isn't a bulb line with an IPv4 address"
      :unlisted(bulb) =>
        "no listing has \"{bulb}\", as a hardware address or as a device's latest name"
      :shared_name(name, bulbs) => "several devices are named \"{name}\", so give one of {bulbs.map(bulb => "{bulb}").join(", ")}"
      :two_readings => "it can be read in two ways, so give hardware addresses"
      :contradicts(earlier) => "\"{earlier}\" gives a different bulb"
    }

    "{@option} \"{@argument}\": {reason}"
  }
}

// Returns each device that has this hardware address, or goes by this name.
fn candidates(history: History, word: Str) -> List<Hardware> {
  if Hardware.parse(word) is some(bulb) and history.tracks.has(bulb) { return [bulb] }
  history.tracks.filter_map((bulb, track) => if track.shown_name() == word { bulb } else { none })
}

fn find_bulb(history: History, word: Str) -> Hardware {
  match candidates(history, word) {
    [] => fail Problem.unlisted(word)
    [bulb] => bulb
    several => fail Problem.shared_name(word, several)
  }
}

// A name may have "=" in it too, so the argument is split where that leaves a device on each side.
fn read_pair(history: History, argument: Str) -> (Hardware, Hardware) {
  var splits = List<(Str, Str)>()
  for at in 1..argument.size - 1 {
    if argument[at] == '=' { splits.push((argument[..at], argument[at + 1..])) }
  }

  listed = splits.filter(((from, to)) => {
    not candidates(history, from).is_empty() and not candidates(history, to).is_empty()
  })

  if listed.size > 1 { fail Problem.two_readings }
  (from, to) = listed.first() else splits.first() else fail Problem.not_of_form("OLD=NEW")
  (find_bulb(history, from), find_bulb(history, to))
}

// Each argument gives a bulb for some key. It may repeat an earlier one, but not contradict it.
fn read_all<K: Key + Copy>(
  option: Str,
  arguments: [Text],
  read_one: fn(Str) -> (K, Hardware) fails Problem,
) -> Map<K, Hardware> {
  claim if succeeds and arguments.is_empty() { result.is_empty() }

  var bulbs = Map<K, Hardware>(), sources = Map<K, Text>()
  for argument in arguments {
    (key, bulb) = read_one(argument) catch problem { fail Refusal { option, argument, problem } }
    if bulbs.get(key) is some(earlier) and earlier != bulb {
      fail Refusal { option, argument, problem: :contradicts(sources[key]) }
    }

    bulbs[key] = bulb
    sources[key] = argument
  }

  bulbs
}

// Returns each bulb, by the number of its line.
pub fn read_means(history: History, file: SceneFile, arguments: [Text]) -> Map<Int, Hardware> {
  claim if succeeds and arguments.is_empty() { result.is_empty() }

  lines = Set.of(file.entries.filter_map(entry => entry.ip.map(_ => entry.line_number)))
  read_all("--means", arguments, argument => {
    (digits, some(word)) = argument.cut('=') else fail Problem.not_of_form("LINE=BULB")
    if digits.is_empty() or word.is_empty() or not digits.bytes.all(byte => byte.is_digit()) {
      fail Problem.not_of_form("LINE=BULB")
    }

    line_number = digits.to_int() else fail Problem.not_an_entry(digits)
    if not lines.has(line_number) { fail Problem.not_an_entry(digits) }
    (line_number, find_bulb(history, word))
  })
}

// Returns each new bulb, by the old one.
pub fn read_replaced(history: History, arguments: [Text]) -> Map<Hardware, Hardware> {
  read_all("--replaced", arguments, argument => read_pair(history, argument))
}
