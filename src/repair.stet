// Decides what becomes of each entry in a scene file.
import ./addresses { Hardware, Ip }
import ./listings { Listing }
import ./scenes { Entry, SceneFile }
import ./stamps { Stamp }
import ./timeline { Timeline, allows, shows, surely_held }

// Only `moved` changes an entry.
pub type Verdict =
  | right(Hardware)
  | moved(Hardware, to: Ip)
  | vanished(Hardware)
  | unclear(Hardware)  // The newest listing doesn't give it one address of its own.
  | unidentified(Ip, Stamp)
  | undated
  | not_an_address

// The newest listing has the bulb at this address and no other, and has no other device there.
spec fn is_now_at(listings: [Listing], bulb: Hardware, ip: Ip) -> Bool {
  listings.last() is some(newest) and shows(newest, ip, bulb) and allows(newest, ip, bulb)
}

// `written` is the entry's address, and `saved` is its scene's date.
fn judge(timeline: Timeline, written: Ip?, saved: Stamp?) -> Verdict {
  // An entry moves exactly when its bulb is beyond doubt, and is now somewhere else.
  claim every bulb: Hardware {
    every to: Ip {
      (result == :moved(bulb, to))
        == (written is some(ip)
          and saved is some(when)
          and to != ip
          and surely_held(timeline.listings, ip, when, bulb)
          and is_now_at(timeline.listings, bulb, to))
    }
  }

  claim if result is :right(bulb) {
    written is some(ip)
      and saved is some(when)
      and surely_held(timeline.listings, ip, when, bulb)
      and is_now_at(timeline.listings, bulb, ip)
  }

  ip = written else return :not_an_address
  when = saved else return :undated
  bulb = timeline.identify(ip, when) else return :unidentified(ip, when)
  match timeline.locate(bulb) {
    :at(now) => if now == ip { :right(bulb) } else { :moved(bulb, now) }
    :vanished => :vanished(bulb)
    :unclear => :unclear(bulb)
  }
}

pub proof fn a_swap_is_corrected(
  timeline: Timeline,
  when: Stamp,
  one: Hardware,
  other: Hardware,
  here: Ip,
  there: Ip,
) {
  require here != there
  require surely_held(timeline.listings, here, when, one), is_now_at(timeline.listings, one, there)
  require surely_held(timeline.listings, there, when, other),
    is_now_at(timeline.listings, other, here)
  claim judge(timeline, here, when) == :moved(one, there)
  claim judge(timeline, there, when) == :moved(other, here)
}

pub proof fn two_bulbs_never_get_one_address(
  timeline: Timeline,
  one: (Ip, Stamp),
  other: (Ip, Stamp),
) {
  claim if judge(timeline, one.0, one.1) is :moved(bulb, to)
      and judge(timeline, other.0, other.1) is :moved(other_bulb, other_to) {
    (bulb == other_bulb) == (to == other_to)
  }
}

fn Verdict.new_word(self) -> Text? {
  if self is :moved(_, to) { "{to}" } else { none }
}

pub fn Verdict.is_settled(self) -> Bool { self is :right(_) | :moved(_, _) }

pub fn Verdict.bulb(self) -> Hardware? {
  match self {
    :right(bulb) | :moved(bulb, _) | :vanished(bulb) | :unclear(bulb) => bulb
    :unidentified(_, _) | :undated | :not_an_address => none
  }
}

// Returns a verdict for each entry. Each is judged by itself, from the file as it was read.
pub fn judge_all(timeline: Timeline, file: SceneFile) -> List<Verdict> {
  claim result.size == file.entries.size
  claim every at, entry in file.entries {
    result[at] == judge(timeline, entry.ip, file.scenes[entry.scene].saved)
  }

  file.entries.map(entry => judge(timeline, entry.ip, file.scenes[entry.scene].saved))
}

pub fn corrected(file: SceneFile, verdicts: [Verdict]) -> List<u8> {
  require verdicts.size == file.entries.size
  claim if verdicts.all(verdict => verdict is not :moved(_, _)) { result == file.source }

  file.rewritten(verdicts.map(verdict => verdict.new_word()))
}
