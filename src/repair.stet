// Decides what becomes of each entry in a scene file.
import ./addresses { Hardware, Ip }
import ./answers { Answer, Given, Replacement, follow }
import ./ledger {
  Ledger, Run, Slot, a_record_is_never_contradicted, differ_only_in_addresses, has_addresses,
}
import ./listings { Listing }
import ./scenes { SceneFile }
import ./stamps { Stamp }
import ./timeline { Doubt, Obstacle, Timeline, is_consistent, shows, surely_held }

// Only `moved` changes an entry.
pub type Verdict =
  | right(Hardware)
  | moved(Hardware, to: Ip)
  | unlocated(Hardware, Obstacle)
  | unidentified(original: Ip, saved: Stamp, Doubt)
  // The ledger can't vouch for the entry, as its scene was edited, is too like another, or may have
  // a later answer in another copy.
  | no_original
  | undated
  | not_an_address

// The newest listing has the bulb at this address and no other, and has no other device there.
spec fn is_now_at(listings: [Listing], bulb: Hardware, ip: Ip) -> Bool {
  listings.last() is some(newest) and shows(newest, ip, bulb) and is_consistent(newest, ip, bulb)
}

// The entry's bulb is beyond doubt, by an answer or else by the listings, and is this one once the
// user's replacements are followed.
spec fn means(
  listings: [Listing],
  replacements: [Replacement],
  slot: Slot,
  saved: Stamp?,
  bulb: Hardware,
) -> Bool {
  if slot.answer is some(answer) {
    return bulb == follow(replacements, answer.bulb, answer.turn, saved)
  }

  slot.original is some(original) and saved is some(when) and any first: Hardware {
    surely_held(listings, original, when, first) and bulb == follow(replacements, first, 0, saved)
  }
}

// `saved` is the date of the entry's scene.
fn judge(timeline: Timeline, replacements: [Replacement], slot: Slot, saved: Stamp?) -> Verdict {
  // An entry moves exactly when its bulb is beyond doubt, and is now somewhere else.
  claim every bulb: Hardware {
    every to: Ip {
      (result == :moved(bulb, to))
        == (slot.address is some(written)
          and to != written
          and means(timeline.listings, replacements, slot, saved, bulb)
          and is_now_at(timeline.listings, bulb, to))
    }
  }

  claim if result is :right(bulb) {
    slot.address is some(written)
      and means(timeline.listings, replacements, slot, saved, bulb)
      and is_now_at(timeline.listings, bulb, written)
  }

  // An answered entry means no bulb but the one that was named, or a later replacement for it.
  claim if slot.answer is some(answer) and result.bulb() is some(bulb) {
    answers.leads(replacements, answer.bulb, answer.turn, bulb)
  }

  written = slot.address else return :not_an_address
  bulb = match slot.meaning(timeline, replacements, saved) {
    :bulb(meant) => meant
    :undated => return :undated
    :no_original => return :no_original
    :unidentified(original, when, doubt) => return :unidentified(original, when, doubt)
  }

  match timeline.locate(bulb) {
    :at(now) => if now == written { :right(bulb) } else { :moved(bulb, now) }
    :unknown(obstacle) => :unlocated(bulb, obstacle)
  }
}

pub proof fn a_swap_is_corrected(
  timeline: Timeline,
  when: Stamp,
  one: Hardware,
  other: Hardware,
  here: Ip,
  there: Ip,
) {
  require here != there
  require surely_held(timeline.listings, here, when, one), is_now_at(timeline.listings, one, there)
  require surely_held(timeline.listings, there, when, other),
    is_now_at(timeline.listings, other, here)
  claim judge(timeline, [], Slot { address: here, original: here }, when) == :moved(one, there)
  claim judge(timeline, [], Slot { address: there, original: there }, when) == :moved(other, here)
}

pub proof fn two_bulbs_never_get_one_address(
  timeline: Timeline,
  replacements: [Replacement],
  one: (Slot, Stamp),
  other: (Slot, Stamp),
) {
  claim if judge(timeline, replacements, one.0, one.1) is :moved(bulb, to)
      and judge(timeline, replacements, other.0, other.1) is :moved(other_bulb, other_to) {
    (bulb == other_bulb) == (to == other_to)
  }
}

fn Verdict.new_word(self) -> Text? {
  if self is :moved(_, to) { "{to}" } else { none }
}

pub fn Verdict.is_settled(self) -> Bool { self is :right(_) | :moved(_, _) }

pub fn Verdict.bulb(self) -> Hardware? {
  match self {
    :right(bulb) | :moved(bulb, _) | :unlocated(bulb, _) => bulb
    :unidentified(_, _, _) | :no_original | :undated | :not_an_address => none
  }
}

// Each entry is judged by itself, from the file as it was read.
fn judge_all(
  timeline: Timeline,
  replacements: [Replacement],
  file: SceneFile,
  slots: [Slot],
) -> List<Verdict> {
  require slots.size == file.entries.size
  claim result.size == file.entries.size
  claim every at, entry in file.entries {
    result[at] == judge(timeline, replacements, slots[at], file.scenes[entry.scene].saved)
  }

  List.filled_by(
    slots.size,
    at => judge(timeline, replacements, slots[at], file.scenes[file.entries[at].scene].saved),
  )
}

fn Verdict.applied_to(self, slot: Slot) -> Slot {
  if self is :moved(_, to) { Slot { ..slot, address: to, is_written: true } } else { slot }
}

// The verdicts come from the slots `before`, and `after` is what they make of those. The ledger has
// the file's scenes in both forms.
spec fn is_recorded_as(
  ledger: Ledger,
  timeline: Timeline,
  file: SceneFile,
  verdicts: [Verdict],
  before: [Slot],
  after: [Slot],
) -> Bool {
  ledger.knows(file, before, timeline.newest().stamp)
    and ledger.knows(file, after, timeline.newest().stamp)
    and has_addresses(file, before)
    and verdicts.size == file.entries.size
    and every at, verdict in verdicts {
      verdict == judge(
        timeline,
        ledger.replacements,
        before[at],
        file.scenes[file.entries[at].scene].saved,
      )
        and after[at].original == before[at].original
        and after[at].answer == before[at].answer
        and if verdict is :moved(_, to) {
          after[at].address == to and after[at].is_written
        } else {
          after[at].address == before[at].address
        }
    }
}

// The ledger has the scenes as they were read and as the verdicts correct them, along with the
// originals that the verdicts rest on.
pub spec fn is_recorded(
  ledger: Ledger,
  timeline: Timeline,
  file: SceneFile,
  verdicts: [Verdict],
) -> Bool {
  opaque
  any before: List<Slot> {
    any after: List<Slot> {
      is_recorded_as(ledger, timeline, file, verdicts, before, after)
    }
  }
}

pub proof fn is_recorded_by_versions(
  ledger: Ledger,
  other: Ledger,
  timeline: Timeline,
  file: SceneFile,
  verdicts: [Verdict],
) {
  require is_recorded(ledger, timeline, file, verdicts), identical(ledger.versions, other.versions)
  require ledger.replacements == other.replacements
  claim is_recorded(other, timeline, file, verdicts)
}

// The second file reads as the first does once it's corrected.
spec fn is_correction_of(again: SceneFile, file: SceneFile, verdicts: [Verdict]) -> Bool {
  differ_only_in_addresses(file, again)
    and verdicts.size == file.entries.size
    and every at, entry in again.entries {
      if verdicts[at] is :moved(_, to) { entry.ip == to } else { entry.ip == file.entries[at].ip }
    }
}

// A later run on the corrected file moves nothing, while the listings and the replacements are the
// same, and no other bulb has been named for a scene that reads just so. Other runs may have added
// to the ledger, and the file may be anywhere.
pub proof fn a_repair_is_never_undone(
  timeline: Timeline,
  file: SceneFile,
  verdicts: [Verdict],
  ledger: Ledger,
  before: [Slot],
  after: [Slot],
  later: Ledger,
  again: SceneFile,
  path: Str,
  at: Size,
) {
  require is_recorded_as(ledger, timeline, file, verdicts, before, after)
  require later.keeps(ledger), later.replacements == ledger.replacements
  require is_correction_of(again, file, verdicts), at < again.entries.size

  spec saved = again.scenes[again.entries[at].scene].saved
  spec slot = later.recall(timeline, again, path)[at]

  // The earlier run got its verdict and the later one its slots, without running out of memory.
  require judge(timeline, ledger.replacements, before[at], saved) returns _
  require later.recall(timeline, again, path) returns _

  claim slot.original is none or slot.original == before[at].original
  claim if judge(timeline, later.replacements, slot, saved) is :moved(bulb, _) {
    bulb != verdicts[at].bulb()
      and slot.answer is some(answer)
      and later.has_answer(again, at, answer)
  }

  as_of = timeline.newest().stamp
  a_record_is_never_contradicted(timeline, ledger, file, after, as_of, later, again, path, at)
}

// There's a verdict for each entry.
pub data Plan { verdicts: List<Verdict>, run: Run }

// Judges the entries, and records the run in the ledger. `path` is where the file was read from.
pub fn plan(
  timeline: Timeline,
  file: SceneFile,
  path: Str,
  edit ledger: Ledger,
  given: Given = Given {},
) -> Plan {
  claim result.verdicts.size == file.entries.size
  claim every at, entry in file.entries {
    spec known = Ledger { ..old ledger, replacements: ledger.replacements }
    spec slot = known.recall(timeline, file, path)[at]
    if not given.means.has(entry.line_number) {
      result.verdicts[at]
        == judge(timeline, ledger.replacements, slot, file.scenes[entry.scene].saved)
    }
  }

  // An entry that's answered for in this run is sent to that bulb, whatever else is known of it.
  claim every at, entry in file.entries {
    if given.means.get(entry.line_number) is some(bulb) and entry.ip is some(written) {
      result.verdicts[at].bulb() == bulb and every to: Ip {
        (result.verdicts[at] == :moved(bulb, to))
          == (to != written and is_now_at(timeline.listings, bulb, to))
      }
    }
  }

  // No replacement is followed unless the user named it, so a suggestion never is.
  claim every kept in ledger.replacements {
    (old ledger).replacements.has(kept) or given.replaced.get(kept.from) == kept.to
  }

  claim is_recorded(ledger, timeline, file, result.verdicts)
    and ledger.has_run(path, timeline.newest().stamp)
  claim ledger.keeps(old ledger) and identical(ledger.outputs, (old ledger).outputs)
  claim if given.means.is_empty() { (old ledger).versions.is_prefix_of(ledger.versions) }

  as_of = timeline.newest().stamp
  turn = ledger.begin_turn(given, as_of)
  recalled = ledger.recall(timeline, file, path)
  before = List.filled_by(recalled.size, at => {
    bulb = given.means.get(file.entries[at].line_number) else return recalled[at]
    Slot { ..recalled[at], answer: Answer { bulb, turn }, is_written: true }
  })

  verdicts = judge_all(timeline, ledger.replacements, file, before)
  after = List.filled_by(before.size, at => verdicts[at].applied_to(before[at]))
  run = ledger.record_run(file, path, recalled, before, after, as_of)
  prove is_recorded_as(ledger, timeline, file, verdicts, before, after)
  Plan { verdicts, run }
}

// The verdicts would replace nothing but IPv4 addresses.
pub spec fn moves_only_addresses(file: SceneFile, verdicts: [Verdict]) -> Bool {
  verdicts.size == file.entries.size
    and every at, entry in file.entries { entry.ip is not none or verdicts[at] is not :moved(_, _) }
}

pub fn corrected(file: SceneFile, verdicts: [Verdict]) -> List<u8> {
  require verdicts.size == file.entries.size
  proved require moves_only_addresses(file, verdicts)

  // Each entry that has moved gets its new address, and every other byte is kept.
  claim any words: List<Text?> {
    file.is_spliced(words, result)
      and words.size == verdicts.size
      and every at, verdict in verdicts {
        if verdict is :moved(_, to) {
          words[at] is some(word) and word == "{to}"
        } else {
          words[at] is none
        }
      }
  }

  claim if verdicts.all(verdict => verdict is not :moved(_, _)) { result == file.source }

  file.rewritten(verdicts.map(verdict => verdict.new_word()))
}
