// Plays out copies of one scene in several files, which are corrected, edited by hand, put back and
// answered for in any order. The test knows which scene each copy really is.
import random
import ./answers { Given }
import ./ledger { Ledger }
import ./repair
import ./samples { FakeGlibc, bulb, daily, ip }
import ./glibc { Glibc }
import ./scenes { SceneFile }

// `scene` is a position in `Desk.bulbs`. An edit by hand makes a scene of its own.
data Copy { scene: Size, addresses: List<u8> }

data Desk {
  days: List<List<(u8, u8)>> = List.filled(3, [(0, 20), (1, 21), (2, 22)]),
  bulbs: List<List<u8?>> = [[0, 1]],  // What each scene's entries mean, if anything says so.
  files: List<Copy> = [Copy { scene: 0, addresses: [20, 21] }],
  met: List<Copy> = [],  // All that a run has read or written.
  ledger: Ledger = Ledger {},
}

fn Desk.restart(edit self, one: Int, other: Int) {
  var day = @days[@days.size - 1]
  (day[one].1, day[other].1) = (day[other].1, day[one].1)
  @days.push(day)
}

// The output takes the place of a file, or is a new one if `out` is past the last.
fn Desk.run(edit self, source: Int, out: Int, means: [(Int, u8)] = []) {
  read = copy @files[source]
  lines = read.addresses.map(address => "bulb = {ip(address)}\n").join("")
  file = SceneFile.parse("[Bed]\nsaved = 2026-11-02\n{lines}")
  for (at, number) in means { @bulbs[read.scene][at] = number }

  given = Given { means: Map.of(means, ((at, number)) => (3 + at, bulb(number))) }
  plan = repair.plan(daily(@days), file, "{source}/scenes.ini", edit @ledger, given)
  var written = copy read
  for at, verdict in plan.verdicts {
    if verdict.bulb() is some(found) {
      expect found == @bulbs[read.scene][at].map(number => bulb(number))
    }

    if verdict is :moved(_, to) { written.addresses[at] = u8.wrap(to.bits) }
  }

  @met.push_unique(read)
  @met.push_unique(written)
  if out < @files.size { @files[out] = written } else { @files.push(written) }
  @ledger.record_outputs(plan.run, "{min(out, @files.size - 1)}", "", "")
}

// No program could tell an edit from a copy that's on record, or vouch for what it didn't move.
fn Desk.edit_by_hand(edit self, source: Int, addresses: [u8]) {
  if @met.any(known => known.addresses == addresses) { return }
  first = @met[0].addresses
  @bulbs.push(List.filled_by(2, at => if addresses[at] == first[at] { u8(at) } else { none }))
  @files.push(copy @files[source])
  @files[source] = Copy { scene: @bulbs.size - 1, addresses }
  @run(source, @files.size)
}

test "no copy of a scene goes to any bulb but the last that was named in any of them" (seed: u64)
    with Glibc = FakeGlibc {} {
  var rng = random.new(seed)
  for _ in 0..20 {
    var desk = Desk {}
    desk.run(0, 1)
    for _ in 0..20 {
      (source, out) = (rng.below(desk.files.size), rng.below(desk.files.size + 2))
      (one, other) = (rng.below(3), rng.below(3))
      match rng.below(10) {
        0 | 1 => desk.restart(one, other)
        2 => desk.edit_by_hand(source, [u8(20 + one), u8(20 + other)])
        3 => desk.files.push(desk.met[rng.below(desk.met.size)])
        4 => desk.run(source, out, [(rng.below(2), u8(one))])
        5 => desk.run(source, out, [(0, u8(one)), (1, u8(other))])
        else => desk.run(source, out)
      }
    }
  }
}
