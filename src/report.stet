// Tells the user what was corrected, and why the rest was left alone.
import printf
import ./addresses { Hardware }
import ./history { History }
import ./repair { Verdict }
import ./suggestions
import ./scenes { Entry, SceneFile }
import ./stamps { Stamp }
import ./timeline { Doubt, Obstacle, Timeline }

pub data Report { timeline: read Timeline, history: read History, file: read SceneFile }

pub fn Report.describe(self, verdicts: [Verdict]) -> Text {
  var text = ""
  for at, entry in @file.entries {
    outcome = @outcome(verdicts[at]) else continue
    text.add("{@label(entry)} {outcome}\n")
    for hint in @hints(verdicts[at]) { text.add("  {hint}\n") }
  }

  moved = verdicts.count(verdict => verdict is :moved(_, _))
  right = verdicts.count(verdict => verdict is :right(_))
  text + "{moved} corrected, {right} already right, {verdicts.size - moved - right} left alone\n"
}

fn Report.label(self, entry: Entry) -> Text {
  name = scenes.shown_name(@file.scenes[entry.scene].name)
  scene = if name.is_empty() { "" } else { "{name}, " }
  word = if entry.ip is some(ip) { "{ip}" } else { "\"{@file.word(entry).utf8_lossy()}\"" }
  printf.replace_control_chars("{scene}line {entry.line_number}: {word}")
}

// Returns none if there's nothing to tell.
fn Report.outcome(self, verdict: Verdict) -> Text? {
  reason: Text = match verdict {
    :right(_) => return none
    :moved(bulb, to) => return "is now {to}, for {@history.tracks[bulb]}"
    :unlocated(bulb, obstacle) => "{@history.track(bulb)} {describe_obstacle(obstacle)}"
    :unidentified(_, saved, doubt) => describe_doubt(doubt, saved)
    :no_original => "its scene has been edited since an earlier run, or is too like another, and needs a new saved date"
    :undated => "its scene needs one line such as \"saved = 2026-11-02 21:30\""
    :not_an_address => "it isn't an IPv4 address"
  }

  "is left alone: {reason}"
}

fn describe_obstacle(obstacle: Obstacle) -> Text {
  match obstacle {
    :vanished => "isn't in the newest listing"
    :ambiguous => "has two addresses in the newest listing, or shares one"
    :obscured(line_number) => "may have two addresses in the newest listing, or share one, as its line {line_number} was skipped"
    :only_on_damaged(line_number) =>
      "may be in the newest listing, but its line {line_number} was skipped"
  }
}

fn describe_doubt(doubt: Doubt, saved: Stamp) -> Text {
  match doubt {
    :unlisted_before => "no listing from before {saved} has it"
    :unlisted_after => "no listing from after {saved} has it"
    :unlisted => "no listing from before or after {saved} has it"
    :disputed => "the listings around {saved} disagree"
    :obscured(listing, line_number) =>
      "the listing of {listing} may disagree, as its line {line_number} was skipped"
  }
}

fn Report.hints(self, verdict: Verdict) -> List<Text> {
  match verdict {
    :unlocated(bulb, :vanished) => suggestions.suggest(@timeline, @history, bulb).map(found => {
      clues = found.clues.map(clue => clue.description).join(", ")
      "perhaps replaced by {@history.tracks[found.hardware]} at {found.ip}: {clues}"
    })
    :unidentified(ip, saved, _) => @timeline.suspects(ip, saved).map((bulb, stamp) => {
      "on {stamp} it was {@history.tracks[bulb]}, which {@whereabouts(bulb)}"
    })
    else => []
  }
}

fn Report.whereabouts(self, suspect: Hardware) -> Text {
  match @timeline.locate(suspect) {
    :at(ip) => "is now at {ip}"
    :unknown(obstacle) => describe_obstacle(obstacle)
  }
}
