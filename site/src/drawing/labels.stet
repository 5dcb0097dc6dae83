// Where the wood map's numbers and the favorite's name go, so that none covers another.
//
// They're laid out in pixels on the map of the narrowest phone. A wider map only draws them further
// apart, so one layout suits every screen and a printout. The sizes are those in wood_map.css.
const map_width = 220.0
const map_height = 320.0
const number_size = 22.0
const dot_size = 7.0
const ring_size = 32.0
const name_height = 20.0
const gap = 2.0

// A place on the map, in percent from its left and from its bottom.
pub data Spot { x: F64, y: F64 }

// These are the labels' middles, but the name is always straight above or below its ring. It slides
// by `name.x` percent of its own width, which keeps it on the map.
pub data Labels { name: Spot, numbers: List<Spot> }

pub fn arrange(points: [Spot], favorite: Spot, name_width: F64) -> Labels {
  dots = points.map(it => square(it, dot_size))
  fixed = dots + captions + [square(favorite, ring_size)]
  name = place_name(favorite, name_width, fixed)

  // A number stays on its point wherever it can, so those are settled before any is moved.
  var taken: List<Area> = [name_area(name, name_width)], crowded = List<Size>()
  for at, point in points {
    own = square(point, number_size)
    if own.is_clear_of(taken) and own.is_clear_of(dots[..at]) and own.is_clear_of(dots[at + 1..]) {
      taken.push(own)
    } else {
      crowded.push(at)
    }
  }

  var numbers: List<Spot> = points, leaders: List<Leader> = [Leader { from: favorite, to: name }]
  for at in crowded {
    numbers[at] = place_number(points[at], fixed, taken, leaders)
    taken.push(square(numbers[at], number_size))
    leaders.push(Leader { from: points[at], to: numbers[at] })
  }

  Labels { name, numbers }
}

// The nearest height at which it covers the least, which is nothing unless points fill its column.
fn place_name(favorite: Spot, width: F64, fixed: [Area]) -> Spot {
  steps(map_height, name_height).reversed().map(y => Spot { x: favorite.x, y }).min_by(spot => {
    area = name_area(spot, width)
    (fixed.count(other => area.touches(other)), distance(favorite, spot))
  }) else panic("the map is taller than a name")
}

// A line that's crossed or hidden is hard to follow, so a number goes this much further to avoid
// one.
const detour = 50.0

// Twelve numbers, their dots and the rest take up too little of the map to leave no room.
fn place_number(point: Spot, fixed: [Area], taken: [Area], leaders: [Leader]) -> Spot {
  var best = point, least = F64.infinity()
  for spot in grid {
    length = distance(point, spot)
    if length >= least { continue }
    (area, leader) = (square(spot, number_size), Leader { from: point, to: spot })
    if not (area.is_clear_of(taken) and area.is_clear_of(fixed)) { continue }
    tangles = taken.count(other => leader.enters(other))
      + leaders.count(other => other.enters(area) or other.crosses(leader))
    cost = length + detour * F64(tangles)
    if cost < least { (best, least) = (spot, cost) }
  }

  best
}

const grid: List<Spot> = steps(map_width, number_size)
  .flat_map(x => steps(map_height, number_size).map(y => Spot { x, y }))

// The places along one side, 5 pixels apart, at which something of this size is wholly on the map.
fn steps(side: F64, size: F64) -> List<F64> {
  count = ((side - size) / 5.0).floor().to_int_clamped(0, 100) + 1
  List.filled_by(count, i => (size / 2.0 + F64(i) * 5.0) / side * 100.0)
}

// In pixels on a map of middling width, since a step sideways grows with the screen.
fn distance(a: Spot, b: Spot) -> F64 {
  (((a.x - b.x) * 1.5 * map_width).powi(2) + ((a.y - b.y) * map_height).powi(2)).sqrt() / 100.0
}

// `reach` is how far it extends each way from its middle.
data Area { middle: Spot, reach: Spot }

fn area_of(middle: Spot, width: F64, height: F64) -> Area {
  Area { middle, reach: Spot { x: 50.0 * width / map_width, y: 50.0 * height / map_height } }
}

fn square(middle: Spot, size: F64) -> Area { area_of(middle, size, size) }

fn name_area(spot: Spot, width: F64) -> Area {
  area_of(Spot { ..spot, x: spot.x + (50.0 - spot.x) * width / map_width }, width, name_height)
}

// "Lighter tops" and "Heavier tops", in their corners.
const captions: List<Area> = [
  area_of(Spot { x: 22.0, y: 95.0 }, 96.0, 24.0),
  area_of(Spot { x: 78.0, y: 5.0 }, 96.0, 24.0),
]

fn Area.touches(self, other: Area) -> Bool {
  (@middle.x - other.middle.x).abs() < @reach.x + other.reach.x + 100.0 * gap / map_width
    and (@middle.y - other.middle.y).abs() < @reach.y + other.reach.y + 100.0 * gap / map_height
}

fn Area.is_clear_of(self, others: [Area]) -> Bool { not others.any(other => @touches(other)) }

// The line from a point to its label.
data Leader { from: Spot, to: Spot }

// This is positive on one side of the line and negative on the other.
fn Leader.side_of(self, spot: Spot) -> F64 {
  (@to.x - @from.x) * (spot.y - @from.y) - (@to.y - @from.y) * (spot.x - @from.x)
}

fn Leader.crosses(self, other: Leader) -> Bool {
  @side_of(other.from) * @side_of(other.to) < 0.0
    and other.side_of(@from) * other.side_of(@to) < 0.0
}

fn Leader.enters(self, area: Area) -> Bool {
  (wide, tall) = ((@to.x - @from.x).abs(), (@to.y - @from.y).abs())
  ((@from.x + @to.x) / 2.0 - area.middle.x).abs() < wide / 2.0 + area.reach.x
    and ((@from.y + @to.y) / 2.0 - area.middle.y).abs() < tall / 2.0 + area.reach.y
    and @side_of(area.middle).abs() < wide * area.reach.y + tall * area.reach.x
}
