// A box in pixels, worked out as the style sheet does.
data Drawn { left: F64, bottom: F64, width: F64, height: F64 }

fn drawn(spot: Spot, across: F64, width: F64, height: F64, slide: F64 = 50.0) -> Drawn {
  left = (spot.x * across - slide * width) / 100.0
  Drawn { left, bottom: spot.y * 3.2 - height / 2.0, width, height }
}

fn Drawn.covers(self, other: Drawn) -> Bool {
  @left < other.left + other.width
    and other.left < @left + @width
    and @bottom < other.bottom + other.height
    and other.bottom < @bottom + @height
}

fn check_readable(points: [Spot], favorite: Spot, name_width: F64) {
  for across in [220.0, 300.0, 1000.0] {
    found = arrange(points, favorite, name_width, across)
    expect found.numbers.size == points.size and found.name.x == favorite.x
    name = drawn(found.name, across, name_width, 20.0, slide: favorite.x)
    numbers = found.numbers.map(it => drawn(it, across, 22.0, 22.0))
    for at, number in numbers {
      expect not number.covers(name) and not numbers[..at].any(other => number.covers(other))
      for other, point in points {
        expect other == at or not number.covers(drawn(point, across, 7.0, 7.0))
      }
    }
  }
}

// `spread` draws the spots together toward `around`, so that most maps are crowded.
test "no number covers another, the name or another's point, at any width" (
  places: [(u8, u8); 13],
  around: (u8, u8),
  spread: u8,
  is_name_long: Bool,
) {
  share = F64(spread) / 255.0
  spots = places.map(((x, y)) => Spot {
    x: (F64(x) * share + F64(around.0) * (1.0 - share)) / 2.55,
    y: (F64(y) * share + F64(around.1) * (1.0 - share)) / 2.55,
  })

  check_readable(spots[1..], spots[0], if is_name_long { 200.0 } else { 112.0 })
}

test "nor when they're all at one place, even in a corner" {
  spot = Spot { x: each(0.0, 50.0, 100.0), y: each(0.0, 50.0, 100.0) }
  check_readable(List.filled(12, spot), spot, 200.0)
}

test "nor when points fill the name's column" {
  column = List.filled_by(12, i => Spot { x: 50.0, y: 4.0 + F64(i) * 8.3 })
  check_readable(column, Spot { x: 50.0, y: 50.0 }, 200.0)
}

test "a number that has room stays on its point, and the name is beside its ring" {
  points: List<Spot> = [Spot { x: 20.0, y: 20.0 }, Spot { x: 80.0, y: 80.0 }]
  found = arrange(points, Spot { x: 50.0, y: 50.0 }, 112.0, 300.0)
  expect found.numbers == points and 8.0 < (found.name.y - 50.0).abs() < 11.0
}

test "the name makes way for a point" {
  side = each(1.0, -1.0)
  found = arrange([Spot { x: 50.0, y: 50.0 + 9.0 * side }], Spot { x: 50.0, y: 50.0 }, 112.0, 300.0)
  expect 8.0 < (50.0 - found.name.y) * side < 11.0
}
