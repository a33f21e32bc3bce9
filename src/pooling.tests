import ./helpers { points }

expect breakpoints([]).is_empty()

test "rising readings are the breakpoints, whatever order they came in" {
  expect breakpoints(points([(900, 10), (100, 0), (480, 5)]))
    == points([(100, 0), (480, 5), (900, 10)])
}

test "readings at one pressure become one breakpoint, at their mean" {
  expect breakpoints(points([(98, 0), (102, 0), (899, 10), (900, 10), (904, 10)]))
    == points([(100, 0), (901, 10)])
}

test "readings with the same counts become one breakpoint" {
  expect breakpoints(points([(0, 0), (50, 4), (50, 5), (90, 9)]))
    == points([(0, 0), (50, 4.5), (90, 9)])
}

test "a dip is pooled with as many earlier readings as it takes" {
  expect breakpoints(points([(0, 0), (10, 5), (20, 6), (30, 1), (40, 9)]))
    == points([(0, 0), (20, 4), (40, 9)])
}

test "a half rounds up" {
  expect breakpoints(points([(-2, -1), (-1, -1), (1, 0.000002), (2, 0.000001)]))
    == points([(-1, -1), (2, 0.000002)])
}

test "many readings at the largest values don't overflow" {
  top = Point { raw: 1_000_000_000_000, pressure: 1_000_000_000_000 }
  bottom = Point { raw: -1_000_000_000_000, pressure: -1_000_000_000_000 }
  expect breakpoints(List.filled(100, top) + List.filled(100, bottom)) == [bottom, top]
}

// The textbook formula for isotonic regression: the value at a position is the largest, over all
// starts up to it, of the smallest mean of a stretch from that start which includes the position.
fn isotonic_value(pressures: [Int], at: Int) -> F64 {
  var largest = -F64.infinity()
  for start in 0..=at {
    var smallest = F64.infinity()
    for end in at + 1..=pressures.size {
      smallest = min(smallest, F64(pressures[start..end].sum()) / F64(end - start))
    }

    largest = max(largest, smallest)
  }

  largest
}

type Digits = List<Digit> where it.size <= 12
type Digit = Int where 0 <= it <= 9

test "matches the textbook formula" (pressures: Digits) {
  whole = pressures.map(digit => Int(digit))
  positions = List.filled_by(whole.size, at => at)
  expected = positions.chunks_by(at => isotonic_value(whole, at)).map(stretch => Point {
    raw: 10 * stretch.sum() / stretch.size,
    pressure: Millionths.from_float(isotonic_value(whole, stretch[0]), :half_up)
      else panic("it's a digit"),
  })

  readings =
    positions.map(at => Point { raw: 10 * at, pressure: Millionths.units(whole[at] * 1_000_000) })
  expect breakpoints(readings.reversed()) == expected
}
