import ./samples { bulb, stamp }

// Each run is a list of pairs of an old bulb and a new one. The first has the listing of the 10th,
// the second that of the 11th, and so on.
fn in_force(runs: [List<(u8, u8)>]) -> List<Replacement> {
  var replacements = List<Replacement>()
  for at, pairs in runs {
    given = Given { replaced: Map.of(pairs, ((from, to)) => (bulb(from), bulb(to))) }
    update(edit replacements, given, at + 1, stamp("2026-11-{10 + at}"))
  }

  replacements
}

// Returns what bulbs 1, 2 and 3 now mean in a scene of that date.
fn meanings(runs: [List<(u8, u8)>], saved: Str = "2026-11-02") -> List<Int> {
  replacements = in_force(runs)
  [u8(1), 2, 3].map(number => follow(replacements, bulb(number), 0, stamp(saved)).bits & 255)
}

test "one run's replacements apply at once" {
  expect meanings([[(1, 2), (2, 1)]]) == [2, 1, 3]
  expect meanings([[(1, 2), (2, 3)]]) == [2, 3, 3]
}

test "entries follow on to a later run's replacement, but not an earlier one's" {
  expect meanings([[(1, 2)], [(2, 3)]]) == [3, 3, 3]
  expect meanings([[(2, 3)], [(1, 2)]]) == [2, 3, 3]
  expect meanings([[(1, 2)], [(2, 1)]]) == [1, 1, 3]
}

test "repeating a replacement changes nothing" {
  swap: List<(u8, u8)> = [(1, 2), (2, 1)]
  expect in_force([swap, swap, [(2, 1)]]) == in_force([swap])
}

test "another new bulb cancels the earlier one, and the old bulb itself only cancels it" {
  expect meanings([[(1, 2)], [(1, 3)]]) == [3, 2, 3]
  expect meanings([[(1, 2)], [(2, 3)], [(1, 1)]]) == [1, 3, 3]
  expect meanings([[(1, 2)], [(2, 3)], [(2, 2)]]) == [2, 2, 3]
}

test "a scene that's surely from after the run's newest listing isn't touched" {
  expect meanings([[(1, 2)]], each("2026-11-10", "2026-11-10 23:59:59")) == [2, 2, 3]
  expect meanings([[(1, 2)]], each("2026-11-11", "9999-12-31")) == [1, 2, 3]
  expect meanings([[(1, 2)], [(2, 3)]], "2026-11-11") == [1, 3, 3]

  timed = [Replacement { from: bulb(1), to: bulb(2), turn: 1, as_of: stamp("2026-11-10 08:00") }]
  expect follow(timed, bulb(1), 0, stamp(each("2026-11-10", "2026-11-10 08:00"))) == bulb(2)
  expect follow(timed, bulb(1), 0, stamp("2026-11-10 08:00:01")) == bulb(1)
}

type Number = u8 where 1 <= it <= 3
type Pairs = List<(Number, Number)> where it.size <= 3
type Runs = List<Pairs> where it.size <= 6
type Day = Int where 9 <= it <= 16

// The ticket's words, with a table for each run.
fn model(runs: [List<(u8, u8)>], day: Int) -> List<Int> {
  var tables = List<Map<u8, u8>>()
  for pairs in runs {
    var news = Map<u8, u8>()
    for from, to in Map.of_pairs(pairs) {
      if tables.any(earlier => earlier.get(from) == to) { continue }
      for edit earlier in tables { _ = earlier.swap_remove(from) }
      if from != to { news[from] = to }
    }

    tables.push(news)
  }

  var meant: List<u8> = [1, 2, 3]
  for at, news in tables {
    if day <= 10 + at { meant = meant.map(number => news.get(number) else number) }
  }

  meant.map(number => Int(number))
}

test "any runs agree with a plain model" (drawn: Runs, day: Day) {
  runs = drawn.map(pairs => pairs.map(((from, to)) => (u8(from), u8(to))))
  expect meanings(runs, "2026-11-{day.zero_pad(2)}") == model(runs, day)
}

test "with a new listing, a replacement moves the entries that mean the old bulb, and no others" (
  drawn: Runs,
) {
  runs = drawn.map(pairs => pairs.map(((from, to)) => (u8(from), u8(to))))
  (worn_out, new) = (each(u8(1), 2, 3), u8(4))
  expect meanings(runs + [[(worn_out, new)]])
    == meanings(runs).map(number => if number == worn_out { Int(new) } else { number })
}
