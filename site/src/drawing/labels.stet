// Where the wood map's numbers and the favorite's name go, so that none covers another. It's all
// in pixels, with the sizes that are in wood_map.css.
const map_height = 320.0
const number_size = 22.0
const dot_size = 7.0
const ring_size = 32.0
const name_height = 20.0
const gap = 2.0

// The map is this wide on the narrowest phone.
const narrowest = 220.0

// A wider map gets the layout for this width, only further apart, which then suits paper too.
const widest = 560.0

// A place on the map, from its left and from its bottom. Outside this file it's in percent.
pub data Spot { x: F64, y: F64 }

// These are the labels' middles, but the name is always straight above or below its ring. It slides
// left by `name.x` percent of its own width, which keeps it on the map.
pub data Labels { name: Spot, numbers: List<Spot> }

// The labels are clear of one another on any map that's at least `map_width` wide.
pub fn arrange(points: [Spot], favorite: Spot, name_width: F64, map_width: F64) -> Labels {
  width = map_width.clamp(narrowest, widest)
  places = points.map(it => it.in_pixels(width))
  ring = favorite.in_pixels(width)
  dots = places.map(it => square(it, dot_size))
  fixed = dots + captions(width) + [square(ring, ring_size)]
  name = place_name(ring, name_width, width, fixed)

  // A number stays on its point wherever it can, so those are settled before any is moved.
  var taken: List<Area> = [name], crowded = List<Size>()
  for at, place in places {
    own = square(place, number_size)
    if own.is_clear_of(taken) and own.is_clear_of(dots[..at]) and own.is_clear_of(dots[at + 1..]) {
      taken.push(own)
    } else {
      crowded.push(at)
    }
  }

  var numbers: List<Spot> = points
  var leaders: List<Leader> = [Leader { from: ring, to: Spot { ..ring, y: name.middle.y } }]
  for at in crowded {
    found = place_number(places[at], width, fixed, taken, leaders)
    taken.push(square(found, number_size))
    leaders.push(Leader { from: places[at], to: found })
    numbers[at] = found.in_percent(width)
  }

  Labels { name: Spot { ..favorite, y: name.middle.in_percent(width).y }, numbers }
}

// The room to keep for a name. One that needs more is cut short.
pub fn width_for(name: Str) -> F64 { (F64(name.char_count()) * 9.0).clamp(112.0, 200.0) }

// Where the line to the name leaves the favorite's ring.
pub fn ring_edge(favorite: Spot, name: Spot) -> Spot {
  reach = 50.0 * ring_size / map_height
  Spot { ..favorite, y: name.y.clamp(favorite.y - reach, favorite.y + reach) }
}

// The nearest height at which it covers the least, which is nothing unless points fill its column.
fn place_name(ring: Spot, name_width: F64, width: F64, fixed: [Area]) -> Area {
  x = ring.x + (0.5 - ring.x / width) * name_width
  steps(map_height, name_height)
      .map(y => Area { middle: Spot { x, y }, width: name_width, height: name_height })
      .min_by(area => (fixed.count(it => area.touches(it)), (area.middle.y - ring.y).abs()))
    else panic("the map is taller than a name")
}

// A number goes this much further for each thing that would make its line hard to follow.
const detour = 20.0

// Twelve numbers, their dots and the rest take up too little of the map to leave no room.
fn place_number(point: Spot, width: F64, fixed: [Area], taken: [Area], leaders: [Leader]) -> Spot {
  var best = point, least = F64.infinity()
  heights = steps(map_height, number_size).sorted_by(y => (y - point.y).abs())
  for x in steps(width, number_size).sorted_by(x => (x - point.x).abs()) {
    for y in heights {
      leader = Leader { from: point, to: Spot { x, y } }
      if leader.length() >= least { break }
      area = square(leader.to, number_size)
      if not (area.is_clear_of(taken) and area.is_clear_of(fixed)) { continue }
      tangles = 3 * taken.count(it => leader.enters(it))
        + 3 * leaders.count(it => it.enters(area))
        + leaders.count(it => it.crosses(leader))
        + fixed.count(it => leader.enters(it))
        + if leader.is_along_a_bar() { 1 } else { 0 }
      cost = leader.length() + detour * F64(tangles)
      if cost < least { (best, least) = (leader.to, cost) }
    }
  }

  best
}

// The places along one side, 5 pixels apart, at which something of this size is wholly on the map.
fn steps(side: F64, size: F64) -> List<F64> {
  count = ((side - size) / 5.0).to_int() else panic("a side has a length")
  List.filled_by(count + 1, i => size / 2.0 + F64(i) * 5.0)
}

fn Spot.in_pixels(self, width: F64) -> Spot {
  Spot { x: @x * width / 100.0, y: @y * map_height / 100.0 }
}

fn Spot.in_percent(self, width: F64) -> Spot {
  Spot { x: @x / width * 100.0, y: @y / map_height * 100.0 }
}

data Area { middle: Spot, width: F64, height: F64 }

fn square(middle: Spot, size: F64) -> Area { Area { middle, width: size, height: size } }

// "Lighter tops" and "Heavier tops", in their corners.
fn captions(width: F64) -> List<Area> {
  [Spot { x: 48.0, y: map_height - 16.0 }, Spot { x: width - 48.0, y: 16.0 }].map(middle => Area {
    middle,
    width: 96.0,
    height: 24.0,
  })
}

fn Area.touches(self, other: Area) -> Bool {
  (@middle.x - other.middle.x).abs() < (@width + other.width) / 2.0 + gap
    and (@middle.y - other.middle.y).abs() < (@height + other.height) / 2.0 + gap
}

fn Area.is_clear_of(self, others: [Area]) -> Bool { not others.any(other => @touches(other)) }

// The line from a point to its label.
data Leader { from: Spot, to: Spot }

fn Leader.wide(self) -> F64 { (@to.x - @from.x).abs() }

fn Leader.tall(self) -> F64 { (@to.y - @from.y).abs() }

fn Leader.length(self) -> F64 { (@wide() * @wide() + @tall() * @tall()).sqrt() }

// A line that's nearly level or upright is lost among the error bars.
fn Leader.is_along_a_bar(self) -> Bool { 3.0 * min(@wide(), @tall()) < max(@wide(), @tall()) }

// This is positive on one side of the line and negative on the other.
fn Leader.side_of(self, spot: Spot) -> F64 {
  (@to.x - @from.x) * (spot.y - @from.y) - (@to.y - @from.y) * (spot.x - @from.x)
}

fn Leader.crosses(self, other: Leader) -> Bool {
  @side_of(other.from) * @side_of(other.to) < 0.0
    and other.side_of(@from) * other.side_of(@to) < 0.0
}

fn Leader.enters(self, area: Area) -> Bool {
  (@from.x + @to.x - 2.0 * area.middle.x).abs() < @wide() + area.width
    and (@from.y + @to.y - 2.0 * area.middle.y).abs() < @tall() + area.height
    and 2.0 * @side_of(area.middle).abs() < @wide() * area.height + @tall() * area.width
}
