// Reads the values of --replaced.
import ./addresses { Hardware }
import ./history { History }

pub data Refusal { option: Text, argument: Text, problem: Problem }

pub type Problem =
  | not_of_form(Text)
  | unlisted(Text)
  | shared_name(Text, List<Hardware>)
  | two_readings
  | contradicts(Text)

pub Refusal is Shown {
  fn text(self) -> Text {
    reason: Text = match @problem {
      :not_of_form(form) => "it isn't of the form {form}"
      :unlisted(bulb) =>
        "no listing has \"{bulb}\", as a hardware address or as a device's latest name"
      :shared_name(name, bulbs) => "several devices are named \"{name}\", so give one of {bulbs.map(bulb => "{bulb}").join(", ")}"
      :two_readings => "it can be read in two ways, so give hardware addresses"
      :contradicts(earlier) => "\"{earlier}\" gives a different bulb"
    }

    "{@option} \"{@argument}\": {reason}"
  }
}

// Returns each device that has this hardware address, or goes by this name.
fn candidates(history: History, word: Str) -> List<Hardware> {
  if Hardware.parse(word) is some(bulb) and history.tracks.has(bulb) { return [bulb] }
  history.tracks.filter_map((bulb, track) => if track.shown_name() == word { bulb } else { none })
}

fn find_bulb(history: History, word: Str) -> Hardware {
  match candidates(history, word) {
    [] => fail Problem.unlisted(word)
    [bulb] => bulb
    several => fail Problem.shared_name(word, several)
  }
}

// A name may have "=" in it too, so the argument is split where that leaves a device on each side.
fn read_pair(history: History, argument: Str) -> (Hardware, Hardware) {
  var splits = List<(Str, Str)>()
  for at in 1..argument.size - 1 {
    if argument[at] == '=' { splits.push((argument[..at], argument[at + 1..])) }
  }

  listed = splits.filter(((from, to)) => {
    not candidates(history, from).is_empty() and not candidates(history, to).is_empty()
  })

  if listed.size > 1 { fail Problem.two_readings }
  (from, to) = listed.first() else splits.first() else fail Problem.not_of_form("OLD=NEW")
  (find_bulb(history, from), find_bulb(history, to))
}

// Each argument gives a bulb for some key. It may repeat an earlier one, but not contradict it.
fn read_all<K: Key + Copy>(
  option: Str,
  arguments: [Text],
  read_one: fn(Str) -> (K, Hardware) fails Problem,
) -> Map<K, Hardware> {
  var bulbs = Map<K, Hardware>(), sources = Map<K, Text>()
  for argument in arguments {
    (key, bulb) = read_one(argument) catch problem { fail Refusal { option, argument, problem } }
    if bulbs.get(key) is some(earlier) and earlier != bulb {
      fail Refusal { option, argument, problem: :contradicts(sources[key]) }
    }

    bulbs[key] = bulb
    sources[key] = argument
  }

  bulbs
}

// Returns each new bulb, by the old one.
pub fn read_replaced(history: History, arguments: [Text]) -> Map<Hardware, Hardware> {
  read_all("--replaced", arguments, argument => read_pair(history, argument))
}
