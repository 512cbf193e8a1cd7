// Plays out life in a flat, where the test knows which bulb each entry really means, and checks
// every repair against that.
import random
import ./answers { Given }
import ./glibc { Glibc }
import ./ledger { Ledger }
import ./listings { Listing }
import ./repair
import ./samples { FakeGlibc, stamp }
import ./scenes { SceneFile }
import ./timeline { Timeline }

type Bulb = Int where 0 <= it < 4

// Two scene files share the listings, and so the ledger.
type File = phone | tablet

type Edit =
  | reorder
  | rename
  | dim
  | drop_first_lamp
  | duplicate  // The edits after this one are made to the copy.
  | put_right_by_hand
  | move_date(u8)

type Step =
  | restart(swap_one: Bulb, with_other: Bulb)
  | restart_and_rotate
  | save_listing(switched_off: Bulb?)
  | save_scene(File, Bulb, Bulb)
  | save_lookalikes(File, Bulb, File, Bulb)  // Two scenes that differ only in their addresses.
  | edit_newest_scene(File, List<Edit>)
  | repair(File, installs: Bool)
  | tell(File, Word, installs: Bool)  // A repair with an option.

type Word =
  | means(lamp: Bulb, Bulb)  // This is for the newest scene.
  | replaced(Bulb, Bulb)
  | changed_lamps(Bulb, Bulb)

// The replacements that one run made, and that are still in force.
data Round { new_bulbs: Map<Int, Bulb>, as_of: Int }

data Lamp {
  id: Int,               // A line that's given another address counts as a new one.
  bulb: Bulb,            // This is before any replacement.
  first_round: Int = 0,  // Replacements from before its answer don't count.
  address: Int,
  setting: Text,
  // These two only count listings with no restart between them and the save.
  was_listed_before: Bool,
  was_listed_after: Bool = false,
  // The newest listing that the program had seen when the address was changed in each way.
  repaired_as_of: Int = 0,
  moved_by_hand_as_of: Int = 0,
  is_newly_answered: Bool = false,  // Its scene hasn't been edited since.
  moved_from: Int? = none,  // Its address at the last run, if it's been moved by hand since.
}

data Scene {
  name: Text,
  saved: Int,
  restarts: Int,
  last_run: Int = 0,  // The newest listing when a run last read it.
  lamps: List<Lamp>,
  had_namesake: Bool = false,  // Its file had another scene of its name at some run.
  is_edited: Bool = false,     // This is since the last run.
  is_plain: Bool = true,       // It's unedited and unlike any other, so it has to be corrected.
}

// What the flat keeps of each scene that a run has read or written. It's keyed, since a long life
// can meet hundreds of copies of a scene in each of dozens of runs.
data Met {
  lamp_ids: Map<(Text, Text), Set<List<Int>>> = Map(),  // By a scene's name and bulb lines.
  bulbs: Map<(Text, Int, Int), Set<Bulb>> = Map(),      // By its name, a position and an address.
  answered_names: Set<Text> = Set(),
}

data Flat {
  addresses: List<Int> = [2, 20, 200, 21],
  seconds: Int = 0,
  past_addresses: List<List<Int>> = [],  // These are by the tick.
  moved_dates: Set<Int> = Set(),
  restarts: Int = 0,
  listed_since_restart: Set<Int> = Set(),
  newest_listing: Map<Int, Int> = Map(),
  newest_date: Int = 0,
  listings: List<Listing> = [],
  files: List<List<Scene>> = [[], []],
  lamp_count: Int = 0,
  edit_count: Int = 0,
  rounds: List<Round> = [],
  met: Met = Met {},
  ledger: Ledger = Ledger {},
}

// The seconds between two ticks are kept for the dates that scenes are moved to.
const seconds_per_tick = 4

fn Flat.tick(edit self) -> Int {
  @past_addresses.push(@addresses)
  @seconds += seconds_per_tick
  @seconds
}

fn date(seconds: Int) -> Text {
  clock = [seconds / 3600, seconds / 60 % 60, seconds % 60].map(part => part.zero_pad(2))
  "2026-11-02 {clock.join(":")}"
}

fn Flat.save_listing(edit self, switched_off: Bulb?) {
  var text = ""
  @newest_listing = Map()
  for bulb in 0..4 {
    if switched_off is some(off) and off == bulb { continue }
    text.add("192.168.1.{@addresses[bulb]} d0:73:d5:00:00:0{bulb}\n")
    @newest_listing[bulb] = @addresses[bulb]
    @listed_since_restart.add(bulb)
    for edit scenes in @files {
      for edit scene in scenes {
        for edit lamp in scene.lamps {
          if lamp.bulb == bulb and scene.restarts == @restarts { lamp.was_listed_after = true }
        }
      }
    }
  }

  @newest_date = @tick()
  @listings.push(Listing.parse(stamp(date(@newest_date)), text))
}

// No program could see an address go to another bulb and back with no listing to show it, so each
// bulb is listed at least once between two restarts.
fn Flat.begin_restart(edit self) {
  if @listed_since_restart.size < 4 { @save_listing(none) }
  @listed_since_restart = Set()
  @restarts += 1
}

fn Flat.bulb_of(self, lamp: Lamp, saved: Int) -> Bulb {
  var bulb = lamp.bulb
  for round in @rounds[lamp.first_round..] {
    if saved <= round.as_of { bulb = round.new_bulbs.get(bulb) else bulb }
  }

  bulb
}

fn Flat.new_id(edit self) -> Int {
  @lamp_count += 1
  @lamp_count - 1
}

fn Flat.new_scene(edit self, saved: Int, bulbs: [Bulb], setting: Str) -> Scene {
  lamps = List.filled_by(bulbs.size, at => Lamp {
    id: @lamp_count + at,
    bulb: bulbs[at],
    address: @addresses[bulbs[at]],
    setting: "{setting} {at}0%",
    was_listed_before: @listed_since_restart.has(bulbs[at]),
  })

  @lamp_count += bulbs.size
  Scene { name: "Scene {saved}", saved, restarts: @restarts, lamps }
}

fn Flat.save_scene(edit self, file: File, bulbs: [Bulb]) {
  saved = @tick()
  scene = @new_scene(saved, bulbs, file.name)
  @files[Int(file)].push(scene)
}

fn Flat.save_lookalikes(edit self, places: [(File, Bulb)]) {
  saved = @tick()
  for (file, bulb) in places {
    scene = @new_scene(saved, [bulb], "alike")
    @files[Int(file)].push(Scene { ..scene, is_plain: false })
  }
}

fn Flat.edit_newest_scene(edit self, file: File, change: Edit) {
  var scene = @files[Int(file)].pop() else return
  @edit_count += 1
  scene.is_edited = true
  for edit lamp in scene.lamps { lamp.is_newly_answered = false }
  match change {
    :reorder => scene.lamps.reverse()
    :rename => scene.name = "Renamed {@edit_count}"
    :dim => scene.lamps[0].setting = "dim {@edit_count}"
    :drop_first_lamp => if scene.lamps.size > 1 { scene.lamps.remove(0) }
    :duplicate => @files[Int(file)].push(Scene { ..scene, is_plain: false })
    :put_right_by_hand => @put_right_by_hand(edit scene)
    :move_date(choice) => @move_date(edit scene, choice)
  }

  @files[Int(file)].push(Scene { ..scene, is_plain: false })
}

// Until a run has read the scene beside a later listing, the edit would pass for a new scene.
fn Flat.put_right_by_hand(edit self, edit scene: Scene) {
  if scene.last_run <= scene.saved { return }
  for edit lamp in scene.lamps {
    address = @addresses[@bulb_of(lamp, scene.saved)]
    if lamp.address == address { continue }
    if lamp.moved_from is none { lamp.moved_from = lamp.address }
    (lamp.id, lamp.address) = (@new_id(), address)
    (lamp.repaired_as_of, lamp.moved_by_hand_as_of) = (0, scene.last_run)
  }
}

// A new date is the user's word that the scene's addresses were right then. That can't go for an
// address that was only put there later, which still means the same bulb.
fn Flat.move_date(edit self, edit scene: Scene, choice: u8) {
  tick = Int(choice) % @past_addresses.size
  moments = [1, 2, 3].map(early => (tick + 1) * seconds_per_tick - early)
  scene.saved = moments.first_where(moment => not @moved_dates.has(moment)) else return
  @moved_dates.add(scene.saved)
  for edit lamp in scene.lamps {
    if scene.saved < max(lamp.repaired_as_of, lamp.moved_by_hand_as_of) { continue }
    lamp.bulb = @past_addresses[tick].find(lamp.address) else panic("each address has a bulb")
    (lamp.moved_by_hand_as_of, lamp.first_round) = (0, 0)
  }
}

fn Scene.bulb_lines(self) -> Text {
  @lamps.map(lamp => "bulb = 192.168.1.{lamp.address} {lamp.setting}\n").join("")
}

fn scene_file(scenes: [Scene]) -> Text {
  scenes.map(scene => "[{scene.name}]\nsaved = {date(scene.saved)}\n{scene.bulb_lines()}").join("")
}

fn Met.add(edit self, scene: Scene) {
  ids = scene.lamps.map(lamp => lamp.id)
  @lamp_ids.get_or_insert((scene.name, scene.bulb_lines()), Set()).add(ids)
  for at, lamp in scene.lamps {
    @bulbs.get_or_insert((scene.name, at, lamp.address), Set()).add(lamp.bulb)
  }
}

// No program could tell a scene that it has never met from one that it has, if the two have the
// same name and bulb lines. README.md lists this among the limits.
fn Scene.passes_for_another(self, met: Met) -> Bool {
  twins = met.lamp_ids.get((@name, @bulb_lines())) else return false
  not twins.has(@lamps.map(lamp => lamp.id))
}

// Nor could it see that an address was moved by hand, if the lines were also moved so that it's
// back in its old place. That reads as a change of settings.
fn Scene.hides_a_move(self, met: Met) -> Bool {
  any at, lamp in @lamps {
    lamp.moved_by_hand_as_of > 0
      and met.bulbs.get((@name, at, lamp.address)) is some(earlier)
      and earlier.any(bulb => bulb != lamp.bulb)
  }
}

// Nor if every address that was moved by hand was moved back before the next run.
fn Scene.was_moved_back(self) -> Bool {
  moved = @lamps.filter(lamp => lamp.moved_from is not none)
  not moved.is_empty() and moved.all(lamp => lamp.moved_from == lamp.address)
}

// Nor if an answer set apart two scenes of one name in a file, and one is edited to read as the
// other did. It might as well have been deleted, and the other one copied.
fn Scene.passes_for_its_namesake(self, met: Met) -> Bool {
  met.answered_names.has(@name)
    and @had_namesake
    and @is_edited
    and met.lamp_ids.has((@name, @bulb_lines()))
}

fn Flat.replace(edit self, pairs: [(Bulb, Bulb)]) -> Given {
  var round = Round { new_bulbs: Map(), as_of: @newest_date }
  for (from, to) in pairs {
    if @rounds.any(earlier => earlier.new_bulbs.get(from) == to) { continue }
    for edit earlier in @rounds {
      if from == to or earlier.as_of == round.as_of { _ = earlier.new_bulbs.swap_remove(from) }
    }

    if from != to { round.new_bulbs[from] = to }
  }

  @rounds.push(round)
  Given { replaced: Map.of(pairs, ((from, to)) => (samples.bulb(u8(from)), samples.bulb(u8(to)))) }
}

// Makes the word true, and returns it as the program is told it.
fn Flat.tell(edit self, edit scenes: List<Scene>, word: Word) -> Given {
  match word {
    :replaced(from, to) => @replace([(from, to)])
    :changed_lamps(one, other) => @replace([(one, other), (other, one)])
    :means(choice, bulb) => {
      last_line = scene_file(scenes).lines().size
      edit scene = scenes.last() else return Given {}
      at = choice % scene.lamps.size
      @met.answered_names.add(scene.name)
      scene.lamps[at] = Lamp {
        ..scene.lamps[at],
        bulb,
        first_round: @rounds.size,
        repaired_as_of: @newest_date,
        is_newly_answered: true,
      }

      Given {
        means: Map.of_pairs([(last_line - (scene.lamps.size - 1 - at), samples.bulb(u8(bulb)))]),
      }
    }
  }
}

fn Flat.repair(edit self, file: File, installs: Bool, word: Word? = none) {
  if @listings.is_empty() { return }
  var scenes = @files[Int(file)].filter(scene => {
    not scene.passes_for_another(@met)
      and not scene.hides_a_move(@met)
      and not scene.was_moved_back()
      and not scene.passes_for_its_namesake(@met)
  })

  given = if word is some(told) { @tell(edit scenes, told) } else { Given {} }
  parsed = SceneFile.parse(scene_file(scenes))
  verdicts = repair.plan(Timeline(@listings), parsed, file.name, edit @ledger, given).verdicts
  output = repair.corrected(parsed, verdicts).utf8_lossy()
  var written = output.lines().filter_map(line => line.strip_prefix("bulb = 192.168.1.")).reversed()
  var repaired = scenes, names = Map<Text, Int>()
  for scene in scenes { names.increment(scene.name) }
  for edit scene in repaired {
    is_alone = names[scene.name] == 1 and not scene.had_namesake
    for edit lamp in scene.lamps {
      address = written.pop()?.cut(' ').0.to_int() else panic("each lamp still has an address")
      truth = @newest_listing.get(@bulb_of(lamp, scene.saved))
      expect address == lamp.address or truth == address
      is_witnessed = lamp.was_listed_before and lamp.was_listed_after and scene.is_plain
      if is_witnessed or (lamp.is_newly_answered and is_alone) {
        expect truth is none or truth == address
      }

      if address != lamp.address { (lamp.id, lamp.repaired_as_of) = (@new_id(), @newest_date) }
      lamp.address = address
    }
  }

  // An entry that's reported to be right must be so too.
  meant =
    repaired.flat_map(scene => scene.lamps.map(lamp => (@bulb_of(lamp, scene.saved), lamp.address)))
  for at, (bulb, address) in meant {
    if verdicts[at].is_settled() { expect @newest_listing.get(bulb) == address }
  }

  expect output == scene_file(repaired)
  for scene in scenes + repaired { @met.add(scene) }
  @files[Int(file)] = if installs { repaired } else { scenes }
  for edit scene in @files[Int(file)] {
    scene.last_run = @newest_date
    scene.is_edited = false
    if names[scene.name] > 1 { scene.had_namesake = true }
    for edit lamp in scene.lamps { lamp.moved_from = none }
  }
}

fn Flat.take_step(edit self, step: Step) {
  match step {
    :restart(one, other) => {
      @begin_restart()
      @addresses.swap(one, other)
    }
    :restart_and_rotate => {
      @begin_restart()
      @addresses = @addresses[1..] + @addresses[..1]
    }
    :save_listing(switched_off) => @save_listing(switched_off)
    :save_scene(file, one, other) => @save_scene(file, [one, other])
    :save_lookalikes(file, bulb, other_file, other_bulb) =>
      @save_lookalikes([(file, bulb), (other_file, other_bulb)])
    :edit_newest_scene(file, edits) => for change in edits { @edit_newest_scene(file, change) }
    :repair(file, installs) => @repair(file, installs)
    :tell(file, word, installs) => @repair(file, installs, word)
  }
}

fn Flat.take_steps(edit self, steps: [Step]) {
  for step in steps { @take_step(step) }
}

// Repairs both files twice.
fn Flat.finish(edit self) {
  @save_listing(none)
  for file in [File.phone, :tablet, :phone, :tablet] { @repair(file, true) }
}

test "an entry only ever changes to its own bulb's address, and does when that's sure" (
  steps: List<Step>,
) {
  var flat = Flat {}
  flat.save_listing(none)
  flat.save_scene(:phone, [0, 1, 2])
  flat.take_steps(steps)
  flat.finish()
}

test "no entry goes to the wrong bulb in any short run of steps after a repaired swap" {
  choices: List<Step> = [
    :restart(0, 1),
    :restart_and_rotate,
    :save_listing(0),
    :save_scene(:phone, 1, 0),
    :edit_newest_scene(:phone, [:reorder]),
    :repair(:phone, true),
    :repair(:tablet, true),
  ]

  var flat = Flat {}
  flat.take_steps([:save_listing(none), :save_scene(:phone, 0, 1), :save_scene(:tablet, 1, 0)])
  flat.take_steps([:save_listing(none), :restart(0, 1), :save_listing(none), :repair(:phone, true)])
  expect flat.files[0][0].lamps.map(lamp => lamp.address) == [20, 2]

  for _ in 0..3 { flat.take_step(choices[each(0..7)]) }
  flat.finish()
}

test "no entry goes to the wrong bulb in scenes alike but for their addresses, in one file or two" {
  choices: List<Step> = [
    :restart(0, 1),
    :restart_and_rotate,
    :repair(:phone, true),
    :repair(:phone, false),
    :repair(:tablet, true),
  ]

  var flat = Flat {}
  flat.take_steps([:save_listing(none), :save_lookalikes(:phone, 0, each(File.all), 1)])
  flat.take_steps([:save_listing(none), :repair(:phone, true), :repair(:tablet, true)])
  flat.take_steps([:restart(0, 1), :save_listing(none)])
  for _ in 0..3 { flat.take_steps([choices[each(0..5)], :save_listing(none)]) }
  flat.finish()
}

test "no entry goes to the wrong bulb after any three edits at once, repaired or not" {
  edits: List<Edit> = [
    :reorder,
    :rename,
    :dim,
    :drop_first_lamp,
    :duplicate,
    :put_right_by_hand,
    :move_date(1),
  ]

  var flat = Flat {}
  flat.save_listing(none)
  flat.save_scene(:phone, [0, 1, 2])
  flat.take_steps([:save_listing(none), :repair(:phone, true), :restart(0, 1), :save_listing(none)])
  if each(true, false) { flat.repair(:phone, true) }
  for _ in 0..3 { flat.edit_newest_scene(:phone, edits[each(0..7)]) }
  flat.repair(:phone, true)
  flat.take_step(:restart_and_rotate)
  flat.finish()
}

test "no entry goes to the wrong bulb if its date is moved after repairs that come full circle" {
  restarts: List<Step> = [:restart(0, 1), :restart(1, 2), :restart(0, 3)]
  var flat = Flat {}
  flat.take_steps([:save_listing(none), :save_scene(:phone, 0, 1), :save_listing(none)])
  for _ in 0..each(2, 3) {
    flat.take_step(restarts[each(0..3)])
    flat.take_steps([:save_listing(none), :save_listing(none), :repair(:phone, true)])
  }

  if each(true, false) {
    flat.take_steps([:edit_newest_scene(:phone, [:dim]), :repair(:phone, true)])
  }

  flat.edit_newest_scene(:phone, :move_date(each(1, 4, 6)))
  flat.finish()
}

test "no entry goes to the wrong bulb if its date is moved to before it was put right by hand" {
  var flat = Flat {}
  flat.save_listing(none)
  flat.save_scene(:phone, [0, 1, 2])
  flat.take_steps([:restart(1, 2), :save_listing(none), :save_listing(none), :repair(:phone, true)])
  flat.edit_newest_scene(:phone, :put_right_by_hand)
  flat.take_step(:restart_and_rotate)
  flat.edit_newest_scene(:phone, :put_right_by_hand)  // The second lamp is back at 20.
  flat.repair(:phone, true)
  flat.edit_newest_scene(:phone, :move_date(3))  // At that date, 20 was the third lamp's.
  flat.finish()
  expect flat.files[0][0].lamps.map(lamp => lamp.address) == [200, 20, 21]
}

test "hundreds of copies of a scene follow their bulbs through dozens of swaps" {
  var flat = Flat {}
  flat.take_steps([:save_listing(none), :save_scene(:phone, 0, 1), :save_listing(none)])
  flat.take_step(:edit_newest_scene(:phone, List.filled(300, :duplicate)))
  for _ in 0..25 {
    flat.take_steps([:restart(0, 1), :save_listing(none), :repair(:phone, true)])
  }

  expect flat.files[0].size == 301
  expect flat.files[0].all(scene => scene.lamps.map(lamp => lamp.address) == [20, 2])
}

fn random_edit(edit rng: random.Rng) -> Edit {
  edits: List<Edit> = [:reorder, :rename, :dim, :drop_first_lamp, :duplicate, :put_right_by_hand]
  edits.get(rng.below(9)) else :move_date(u8(rng.below(256)))
}

// Mostly restarts, listings and repairs, so that the edits are made to scenes with a history.
fn random_step(edit rng: random.Rng) -> Step {
  file: File = if rng.below(4) == 0 { :tablet } else { :phone }
  (one, other) = (rng.below(4), rng.below(4))
  match rng.below(26) {
    0..=3 => :restart(one, other)
    4 => :restart_and_rotate
    5..=9 => :save_listing(none)
    10 => :save_listing(one)
    11 => :save_scene(file, one, other)
    12 => :save_lookalikes(file, one, :phone, other)
    13..=19 => :repair(file, rng.below(7) > 0)
    else => :edit_newest_scene(file, [random_edit(edit rng)])
  }
}

test "no entry goes to the wrong bulb over long lives" (seed: u64) with Glibc = FakeGlibc {} {
  var rng = random.new(seed)
  for _ in 0..20 {
    var flat = Flat {}
    flat.save_listing(none)
    flat.save_scene(:phone, [0, 1, 2])
    for _ in 0..40 { flat.take_step(random_step(edit rng)) }
    flat.finish()
  }
}

fn random_word(edit rng: random.Rng) -> Word {
  (one, other) = (rng.below(4), rng.below(4))
  match rng.below(6) {
    0 => :replaced(one, other)
    1 => :changed_lamps(one, other)
    else => :means(one, other)
  }
}

test "no entry goes to the wrong bulb over long lives with answers and replacements" (seed: u64)
    with Glibc = FakeGlibc {} {
  var rng = random.new(seed)
  for _ in 0..20 {
    var flat = Flat {}
    flat.save_listing(none)
    flat.save_scene(:phone, [0, 1, 2])
    for _ in 0..40 {
      step = random_step(edit rng)
      if step is :repair(file, installs) and rng.below(2) == 0 {
        flat.repair(file, installs, random_word(edit rng))
      } else {
        flat.take_step(step)
      }
    }

    flat.finish()
  }
}
