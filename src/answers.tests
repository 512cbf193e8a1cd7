import ./samples { bulb, stamp }

// The first run has the listing of the 10th. Each later one has the next day's, unless its position
// is in `reruns`.
fn day_of(run: Int, reruns: [Int]) -> Int { 10 + run - Set.of(reruns).count(at => at <= run) }

// Each run is a list of pairs of an old bulb and a new one.
fn in_force(runs: [List<(u8, u8)>], reruns: [Int] = []) -> List<Replacement> {
  var replacements = List<Replacement>()
  for at, pairs in runs {
    given = Given { replaced: Map.of(pairs, ((from, to)) => (bulb(from), bulb(to))) }
    update(edit replacements, given, at + 1, stamp("2026-11-{day_of(at, reruns)}"))
  }

  replacements
}

// Returns what bulbs 1, 2 and 3 now mean in a scene of that date.
fn meanings(runs: [List<(u8, u8)>], saved: Str = "2026-11-02", reruns: [Int] = []) -> List<Int> {
  replacements = in_force(runs, reruns)
  [u8(1), 2, 3].map(number => follow(replacements, bulb(number), 0, stamp(saved)).bits & 255)
}

test "one run's replacements apply at once" {
  expect meanings([[(1, 2), (2, 1)]]) == [2, 1, 3]
  expect meanings([[(1, 2), (2, 3)]]) == [2, 3, 3]
}

test "entries follow on to a later run's replacement, but not an earlier one's" {
  expect meanings([[(1, 2)], [(2, 3)]]) == [3, 3, 3]
  expect meanings([[(2, 3)], [(1, 2)]]) == [2, 3, 3]
  expect meanings([[(1, 2)], [(2, 1)]]) == [1, 1, 3]
}

test "repeating a replacement changes nothing" {
  swap: List<(u8, u8)> = [(1, 2), (2, 1)]
  expect in_force([swap, swap, [(2, 1)]]) == in_force([swap])
  expect in_force([swap, [(2, 3)], [(2, 1)]], reruns: [2]) == in_force([swap, [(2, 3)]])
}

test "another new bulb cancels the earlier one only while the newest listing is the same" {
  expect meanings([[(1, 2)], [(1, 3)]], reruns: [1]) == [3, 2, 3]
  expect meanings([[(1, 2)], [(1, 3)]]) == [2, 2, 3]
  expect meanings([[(1, 2), (2, 1)], [(2, 3)], [(2, 4)]], reruns: [2]) == [4, 1, 3]

  var timed: List<Replacement> = [
    Replacement { from: bulb(1), to: bulb(2), turn: 1, as_of: stamp("2026-11-10 08:00") },
  ]
  (now, count) = each(("2026-11-10 08:00:00", 1), ("2026-11-10 08:01", 2), ("2026-11-10", 2))
  update(edit timed, Given { replaced: Map.of_pairs([(bulb(1), bulb(3))]) }, 2, stamp(now))
  expect timed.size == count
}

test "the old bulb itself cancels all of its replacements, and no others" {
  expect meanings([[(1, 2), (2, 1)], [(2, 3)], [(2, 2)]]) == [2, 2, 3]
  expect meanings([[(1, 2)], [(2, 3)], [(1, 1)]]) == [1, 3, 3]
  expect meanings([[(1, 2)], [(2, 3)], [(2, 2)]]) == [2, 2, 3]
}

test "a scene that's surely from after the run's newest listing isn't touched" {
  expect meanings([[(1, 2)]], each("2026-11-10", "2026-11-10 23:59:59")) == [2, 2, 3]
  expect meanings([[(1, 2)]], each("2026-11-11", "9999-12-31")) == [1, 2, 3]
  expect meanings([[(1, 2)], [(2, 3)]], "2026-11-11") == [1, 3, 3]

  timed = [Replacement { from: bulb(1), to: bulb(2), turn: 1, as_of: stamp("2026-11-10 08:00") }]
  expect follow(timed, bulb(1), 0, stamp(each("2026-11-10", "2026-11-10 08:00"))) == bulb(2)
  expect follow(timed, bulb(1), 0, stamp("2026-11-10 08:00:01")) == bulb(1)
}

type Number = u8 where 1 <= it <= 3
type Pairs = List<(Number, Number)> where it.size <= 3
type Runs = List<Pairs> where it.size <= 6
type Position = Int where 1 <= it <= 5
type Day = Int where 9 <= it <= 16

// The rules that README.md gives for --replaced, with a table for each run.
fn model(runs: [List<(u8, u8)>], day: Int, reruns: [Int]) -> List<Int> {
  var tables = List<Map<u8, u8>>()
  for run, pairs in runs {
    var news = Map<u8, u8>()
    for from, to in Map.of_pairs(pairs) {
      if tables.any(earlier => earlier.get(from) == to) { continue }
      for at, edit earlier in tables {
        if from == to or day_of(at, reruns) == day_of(run, reruns) { _ = earlier.swap_remove(from) }
      }

      if from != to { news[from] = to }
    }

    tables.push(news)
  }

  var meant: List<u8> = [1, 2, 3]
  for at, news in tables {
    if day <= day_of(at, reruns) { meant = meant.map(number => news.get(number) else number) }
  }

  meant.map(number => Int(number))
}

test "the replacements of any runs agree with a plain model" (
  drawn: Runs,
  day: Day,
  reruns: List<Position>,
) {
  runs = drawn.map(pairs => pairs.map(((from, to)) => (u8(from), u8(to))))
  same = reruns.first_items(4).map(at => Int(at))
  expect meanings(runs, "2026-11-{day.zero_pad(2)}", same) == model(runs, day, same)
}

test "with a new listing, a replacement moves the entries that mean the old bulb, and no others" (
  drawn: Runs,
) {
  runs = drawn.map(pairs => pairs.map(((from, to)) => (u8(from), u8(to))))
  (worn_out, new) = (each(u8(1), 2, 3), u8(4))
  expect meanings(runs + [[(worn_out, new)]])
    == meanings(runs).map(number => if number == worn_out { Int(new) } else { number })
}
