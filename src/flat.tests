// Plays out life in a flat, where the test knows which bulb each entry really means, and checks
// every repair against that.
import ./ledger { Ledger }
import ./listings { Listing }
import ./repair
import ./samples { stamp }
import ./scenes { SceneFile }
import ./timeline { Timeline }

type Bulb = Int where 0 <= it < 4

type Step =
  | restart(swap_one: Bulb, with_other: Bulb)
  | restart_and_rotate
  | save_listing(switched_off: Bulb?)
  | save_scene(Bulb, Bulb)
  | reorder_newest_scene
  | repair(installs: Bool)

data Lamp {
  bulb: Bulb,
  address: Int,
  setting: Text,
  // These two only count listings with no restart between them and the save.
  was_listed_before: Bool,
  was_listed_after: Bool = false,
}

data Scene { saved: Text, restarts: Int, lamps: List<Lamp> }

data Flat {
  addresses: List<Int> = [2, 20, 200, 21],
  seconds: Int = 0,
  restarts: Int = 0,
  listed_since_restart: Set<Int> = Set(),
  newest_listing: Map<Int, Int> = Map(),
  listings: List<Listing> = [],
  scenes: List<Scene> = [],
  has_been_edited: Bool = false,
  ledger: Ledger = Ledger {},
}

fn Flat.tick(edit self) -> Text {
  @seconds += 1
  "2026-11-02 10:{(@seconds / 60).zero_pad(2)}:{(@seconds % 60).zero_pad(2)}"
}

fn Flat.save_listing(edit self, switched_off: Bulb?) {
  var text = ""
  @newest_listing = Map()
  for bulb in 0..4 {
    if switched_off is some(off) and off == bulb { continue }
    text.add("192.168.1.{@addresses[bulb]} d0:73:d5:00:00:0{bulb}\n")
    @newest_listing[bulb] = @addresses[bulb]
    @listed_since_restart.add(bulb)
    for edit scene in @scenes {
      for edit lamp in scene.lamps {
        if lamp.bulb == bulb and scene.restarts == @restarts { lamp.was_listed_after = true }
      }
    }
  }

  now = @tick()
  @listings.push(Listing.parse(stamp(now), text))
}

// No program could see an address go to another bulb and back with no listing to show it, so each
// bulb is listed at least once between two restarts.
fn Flat.begin_restart(edit self) {
  if @listed_since_restart.size < 4 { @save_listing(none) }
  @listed_since_restart = Set()
  @restarts += 1
}

fn Flat.save_scene(edit self, bulbs: [Bulb]) {
  lamps = List.filled_by(bulbs.size, at => Lamp {
    bulb: bulbs[at],
    address: @addresses[bulbs[at]],
    setting: "{at}0%",
    was_listed_before: @listed_since_restart.has(bulbs[at]),
  })

  saved = @tick()
  @scenes.push(Scene { saved, restarts: @restarts, lamps })
}

fn scene_file(scenes: [Scene]) -> Text {
  var text = ""
  for at, scene in scenes {
    text.add("[Scene {at}]\nsaved = {scene.saved}\n")
    for lamp in scene.lamps { text.add("bulb = 192.168.1.{lamp.address} {lamp.setting}\n") }
  }

  text
}

fn Flat.repair(edit self, installs: Bool) {
  if @listings.is_empty() { return }
  file = SceneFile.parse(scene_file(@scenes))
  output = repair.corrected(file, repair.plan(Timeline(@listings), file, edit @ledger)).utf8_lossy()
  var written = output.lines().filter_map(line => line.strip_prefix("bulb = 192.168.1.")).reversed()
  var repaired = @scenes
  for edit scene in repaired {
    for edit lamp in scene.lamps {
      address = written.pop()?.cut(' ').0.to_int() else panic("each lamp still has an address")
      truth = @newest_listing.get(lamp.bulb)
      expect address == lamp.address or truth == address
      if lamp.was_listed_before and lamp.was_listed_after and not @has_been_edited {
        expect truth is none or truth == address
      }

      lamp.address = address
    }
  }

  expect output == scene_file(repaired)
  if installs { @scenes = repaired }
}

fn Flat.take_step(edit self, step: Step) {
  match step {
    :restart(one, other) => {
      @begin_restart()
      @addresses.swap(one, other)
    }
    :restart_and_rotate => {
      @begin_restart()
      @addresses = @addresses[1..] + @addresses[..1]
    }
    :save_listing(switched_off) => @save_listing(switched_off)
    :save_scene(one, other) => @save_scene([one, other])
    :reorder_newest_scene => if edit @scenes.last() is some(scene) {
      scene.lamps.reverse()
      @has_been_edited = true
    }
    :repair(installs) => @repair(installs)
  }
}

test "an entry only ever changes to its own bulb's address, and does when that's sure" (
  steps: List<Step>,
) {
  var flat = Flat {}
  flat.save_listing(none)
  flat.save_scene([0, 1, 2])
  for step in steps + [:save_listing(none), :repair(true), :repair(true)] { flat.take_step(step) }
}

test "the same holds for every short run of steps after a repaired swap" {
  choices: List<Step> = [
    :restart(0, 1),
    :restart_and_rotate,
    :save_listing(0),
    :save_scene(1, 0),
    :reorder_newest_scene,
    :repair(true),
  ]

  var flat = Flat {}
  opening: List<Step> = [
    :save_listing(none),
    :save_scene(0, 1),
    :save_listing(none),
    :restart(0, 1),
  ]
  for step in opening + [:save_listing(none), :repair(true)] { flat.take_step(step) }
  expect flat.scenes[0].lamps.map(lamp => lamp.address) == [20, 2]

  for _ in 0..3 { flat.take_step(choices[each(0..6)]) }
  flat.save_listing(none)
  flat.repair(true)
}
