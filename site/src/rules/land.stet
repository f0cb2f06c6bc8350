// The places on the plain, and the ways between them. These never change. A way only shows as a
// road while elephants keep walking it.
import math { pi }
import random
import shading { Vec2, noise, sin, smoothstep, vec2 }

// The origin is in the middle of the plain, and a grown elephant is about 40 long.
pub const size = vec2(1560, 780)
const place_spacing: F32 = 118

// A way between two places, which curves by `bow` and snakes by `wiggle`.
pub data Road { from: Size, to: Size, length: Size, bow: F32, wiggle: F32 }

// `distances[a][b]` is the length of the shortest walk from a to b.
pub type Land {
  pub readonly places: List<Vec2>,
  pub readonly roads: List<Road>,
  pub readonly distances: List<List<Size>>,
}

pub fn Land.new(edit rng: random.Rng) -> Land {
  places = scatter_places(edit rng)
  roads = join_neighbors(places, edit rng)
  Land { places, roads, distances: shortest_walks(places.size, roads) }
}

// How well the grass grows, from 0 in the badlands at the rim to 1 in the heart of the plain.
pub fn fertility(at: Vec2) -> F32 {
  from_heart = vec2(at.x / 820, (at.y + sin(at.x * 0.005) * 70) / 500).length()
  smoothstep(1.1, 0.35, from_heart + (noise(at * 0.005 + vec2(40, 40)) - 0.5) * 0.4)
}

pub fn random_point(edit rng: random.Rng) -> Vec2 {
  (x, y) = rng.float32_pair()
  vec2(x - 0.5, y - 0.5) * size
}

fn scatter_places(edit rng: random.Rng) -> List<Vec2> {
  var places = List<Vec2>()
  for _ in 0..1200 {
    at = random_point(edit rng)
    if places.all(other => (other - at).length() >= place_spacing) { places.push(at) }
  }

  places
}

// Two places are joined unless a third lies between them. That never cuts a place off, and never
// makes two roads cross.
fn join_neighbors(places: [Vec2], edit rng: random.Rng) -> List<Road> {
  var roads = List<Road>()
  for from, start in places {
    for to in from + 1..places.size {
      end = places[to]
      if places.any(other => (start - other).dot(end - other) < 0) { continue }
      (bow, wiggle) = rng.float32_pair()
      length = (end - start).length().to_int_clamped(1, 9999)
      roads.push(Road { from, to, length, bow: (bow - 0.5) * 0.24, wiggle: (wiggle - 0.5) * 0.1 })
    }
  }

  roads
}

// This is the Floyd-Warshall algorithm.
fn shortest_walks(place_count: Size, roads: [Road]) -> List<List<Size>> {
  var distances = List.filled(place_count, List.filled(place_count, Size(1_000_000)))
  for place in 0..place_count { distances[place][place] = 0 }
  for road in roads {
    distances[road.from][road.to] = road.length
    distances[road.to][road.from] = road.length
  }

  for via in 0..place_count {
    for from in 0..place_count {
      for to in 0..place_count {
        distances[from][to] = min(distances[from][to], distances[from][via] + distances[via][to])
      }
    }
  }

  distances
}

pub fn Land.nearest_place(self, at: Vec2) -> Size {
  @all_places().min_by(place => (@places[place] - at).length()) else panic("the land is empty")
}

pub fn Land.all_places(self) -> List<Size> { List.filled_by(@places.size, place => place) }

// One road, in the direction that it's walked.
pub data Leg { road: Size, from: Size, to: Size, length: Size }

pub fn Land.legs_from(self, place: Size) -> List<Leg> {
  var legs = List<Leg>()
  for index, road in @roads {
    if road.from != place and road.to != place { continue }
    to = if road.from == place { road.to } else { road.from }
    legs.push(Leg { road: index, from: place, to, length: road.length })
  }

  legs
}

// The shortest walk. It's the same every time, which is how a road comes to be worn.
pub fn Land.route(self, from: Size, to: Size) -> List<Leg> {
  var legs = List<Leg>(), place = from
  while place != to {
    leg = @first_leg(place, to)
    legs.push(leg)
    place = leg.to
  }

  legs
}

pub fn Land.first_leg(self, from: Size, to: Size) -> Leg {
  @legs_from(from).min_by(leg => leg.length + @distances[leg.to][to])
    else panic("every place has a road")
}

// `along` runs from 0 at the road's `from` to 1 at its `to`.
pub fn Land.point_on_road(self, road: Road, along: F32) -> Vec2 {
  (start, end) = (@places[road.from], @places[road.to])
  aside = road.bow * sin(along * pi) + road.wiggle * sin(along * 2 * pi)
  start.mix(end, along) + (end - start).perpendicular() * aside
}

// How far along its road a walker is, after going this far on the leg.
pub fn Land.along_road(self, leg: Leg, walked: F32) -> F32 {
  share = walked / F32(leg.length)
  if @roads[leg.road].from == leg.from { share } else { 1 - share }
}

pub fn Land.point_on_leg(self, leg: Leg, walked: F32) -> Vec2 {
  @point_on_road(@roads[leg.road], @along_road(leg, walked))
}
