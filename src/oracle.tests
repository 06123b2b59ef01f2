// A plain model of the geometry for the tests. It works on one pose at a time, in floats, by
// clipping one polygon to another, and shares no arithmetic with the program.
import ./plan { Floor, Plan }
import ./route { Waypoint }
import ./space { Pose, Rect, span }

// A pose in units of length and thousandths of a degree, which needn't be whole.
pub data RealPose { x: F64, y: F64, angle: F64 }

type Corner = (F64, F64)

pub fn is_off_floor(floors: [Floor], pose: RealPose) -> Bool {
  not floors.any(floor => {
    area = floor.area
    F64(area.x.low) <= pose.x <= F64(area.x.high) and F64(area.y.low) <= pose.y <= F64(area.y.high)
  })
}

// Whether the sofa meets a wall, once it has grown by this many units on every side.
pub fn hits_wall(sofa: [Rect], walls: [Rect], pose: RealPose, growth: F64) -> Bool {
  radians = (pose.angle / 1000.0).to_radians()
  (cos, sin) = (radians.cos(), radians.sin())
  walls.any(wall => {
    seen_from_sofa = corners(wall).map(((x, y)) => {
      (cos * (x - pose.x) + sin * (y - pose.y), cos * (y - pose.y) - sin * (x - pose.x))
    })

    sofa.any(part => {
      var inside = clipped(seen_from_sofa, ((x, _)) => x - F64(part.x.low) + growth)
      inside = clipped(inside, ((x, _)) => F64(part.x.high) - x + growth)
      inside = clipped(inside, ((_, y)) => y - F64(part.y.low) + growth)
      not clipped(inside, ((_, y)) => F64(part.y.high) - y + growth).is_empty()
    })
  })
}

// Whether the sofa or its margin, in millimetres, meets a wall at any of 50 moments in each move.
pub fn hits_wall_on(route: [Pose], sofa: [Rect], walls: [Rect], margin: Int = 0) -> Bool {
  (route.size - 1).any_below(index => {
    (from, to) = (route[index], route[index + 1])
    var turn = to.angle - from.angle
    if turn >= 180_000 { turn -= 360_000 } else if turn < -180_000 { turn += 360_000 }

    50.any_below(moment => {
      share = F64(moment) / 49.0
      pose = RealPose {
        x: F64(from.at.x) + share * F64(to.at.x - from.at.x),
        y: F64(from.at.y) + share * F64(to.at.y - from.at.y),
        angle: F64(from.angle) + share * F64(turn),
      }

      hits_wall(sofa, walls, pose, 100.0 * F64(margin))
    })
  })
}

// The same for a route that may change stance, by the README's table, among ceilings too.
pub fn hits_anything_on(route: [Waypoint], plan: Plan, walls: [Rect], margin: Int = 0) -> Bool {
  h = plan.height else return hits_wall_on(route.map(point => point.pose), plan.sofa, walls, margin)
  (l, d) = (plan.sofa[0].x.width() / 100, plan.sofa[0].y.width() / 100)
  (route.size - 1).any_below(index => {
    (from, to) = (route[index], route[index + 1])
    (across, up, tall) = match (from.stance, to.stance) {
      (:upright, :upright) => (l, d, h)
      (:back, :back) => (l, h, d)
      (:end, :end) => (h, d, l)
      (:upright, :back) | (:back, :upright) => (l, diagonal(d, h), diagonal(d, h))
      (:upright, :end) | (:end, :upright) => (diagonal(l, h), d, diagonal(l, h))
      (:back, :end) | (:end, :back) => (diagonal(l, d), h, diagonal(l, d))
    }

    poses = match (from.stance, to.stance) {
      (:back, :end) => [from.pose, from.pose]
      (:end, :back) => [to.pose, to.pose]
      else => [from.pose, to.pose]
    }

    body = Rect { x: span(-50 * across, 50 * across), y: span(-50 * up, 50 * up) }
    low = plan.ceilings
      .filter(ceiling => ceiling.headroom - tall <= margin)
      .map(ceiling => ceiling.area)
    hits_wall_on(poses, [body] + plan.sofa[1..], walls + low, margin)
  })
}

fn diagonal(a: Int, b: Int) -> Int {
  F64(a * a + b * b).sqrt().ceil().to_int() else panic("it's small")
}

fn corners(area: Rect) -> List<Corner> {
  (west, east) = (F64(area.x.low), F64(area.x.high))
  (south, north) = (F64(area.y.low), F64(area.y.high))
  [(west, south), (east, south), (east, north), (west, north)]
}

// The part of a polygon where `depth` isn't negative.
fn clipped(polygon: [Corner], depth: fn(Corner) -> F64) -> List<Corner> {
  var kept = List<Corner>()
  for index, from in polygon {
    to = polygon[(index + 1) % polygon.size]
    if depth(from) >= 0.0 { kept.push(from) }
    if (depth(from) >= 0.0) != (depth(to) >= 0.0) {
      share = depth(from) / (depth(from) - depth(to))
      kept.push((from.0 + share * (to.0 - from.0), from.1 + share * (to.1 - from.1)))
    }
  }

  kept
}
