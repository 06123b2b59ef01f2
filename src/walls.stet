// Works out where a plan's walls are. Floors that share an edge open into each other there, except
// along the side of a flight, which always has a wall or a banister. Walls have no thickness.
import ./plan { Floor, Plan }
import ./space { Rect, Span, span }

// Everything that the sofa mustn't touch: the walls, and then the obstacles.
pub fn walls_of(plan: Plan) -> List<Rect> {
  // Each obstacle is kept whole. The rest are lines, so the steps that they cover are all of them.
  claim every obstacle in plan.obstacles { result.has(obstacle) }
  claim every wall in result {
    plan.obstacles.has(wall) or is_line(wall) or is_line(mirrored(wall))
  }

  // There's a wall just where the rule above puts one, going north and going east.
  claim every step: Step {
    covers(result, step) == (is_walled(plan.floors, step) or covers(plan.obstacles, step))
  }

  claim every step: Step {
    covers_mirrored(result, step)
      == (is_walled(mirrored_floors(plan.floors), step) or covers_mirrored(plan.obstacles, step))
  }

  along = north_south_walls(plan.floors)
  in_mirror = north_south_walls(mirrored_floors(plan.floors))
  across = in_mirror.map(wall => mirrored(wall))

  along + across + plan.obstacles
}

// The line from a point to the one that's a unit north of it.
data Step { x: i32, y: i32 }

spec fn has_step(range: Span, from: Int) -> Bool { range.low <= from < range.high }
spec fn reaches(area: Rect, step: Step) -> Bool { area.x.has(step.x) and has_step(area.y, step.y) }
spec fn is_line(wall: Rect) -> Bool { wall.x.low == wall.x.high and wall.y.low < wall.y.high }

spec fn covers(walls: [Rect], step: Step) -> Bool {
  opaque
  any wall in walls { reaches(wall, step) }
}

spec fn covers_mirrored(walls: [Rect], step: Step) -> Bool {
  opaque
  any wall in walls { reaches(mirrored(wall), step) }
}

spec fn is_walled(floors: [Floor], step: Step) -> Bool {
  any index in 0..floors.size { is_wall_of(floors, index, step) }
}

spec fn is_wall_of(floors: [Floor], index: Int, step: Step) -> Bool {
  opaque
  floor = floors.get(index) else return false
  reaches(floor.area, step)
    and (step.x == floor.area.x.low or step.x == floor.area.x.high)
    and (floor.climbs is some(:north | :south) or not is_shared(floors, index, step))
}

spec fn is_shared(floors: [Floor], index: Int, step: Step) -> Bool {
  any other in 0..floors.size { other != index and reaches(floors[other].area, step) }
}

// Swaps x and y, so that east-west walls can be found as north-south ones.
fn mirrored(area: Rect) -> Rect { Rect { x: area.y, y: area.x } }

fn mirrored_floors(floors: [Floor]) -> List<Floor> {
  // The claims of `walls_of` use this too, so they wouldn't notice if it lost a floor.
  claim result.size == floors.size
  claim every index, floor in floors { result[index] == mirrored_floor(floor) }

  floors.map(floor => mirrored_floor(floor))
}

fn mirrored_floor(floor: Floor) -> Floor {
  claim result.area.x == floor.area.y, result.area.y == floor.area.x
  claim (result.climbs is some(:north | :south)) == (floor.climbs is some(:east | :west))

  Floor {
    area: mirrored(floor.area),
    climbs: match floor.climbs {
      some(:north) => :east
      some(:east) => :north
      some(:south) => :west
      some(:west) => :south
      none => none
    },
  }
}

fn north_south_walls(floors: [Floor]) -> List<Rect> {
  claim every wall in result { is_line(wall) }
  claim every step: Step { covers(result, step) == is_walled(floors, step) }

  var pieces = List<Rect>()
  for index, floor in floors {
    invariant every step: Step {
      covers(pieces, step) == any done in 0..index { is_wall_of(floors, done, step) }
    }

    west = walls_along(floors, index, floor.area.x.low)
    east = walls_along(floors, index, floor.area.x.high)

    pieces.append(west + east)
  }

  joined(pieces)
}

// The walls on one edge of one floor.
fn walls_along(floors: [Floor], index: Size, x: i32) -> List<Rect> {
  require index < floors.size, x == floors[index].area.x.low or x == floors[index].area.x.high

  claim every wall in result { is_line(wall) }
  claim every step: Step {
    covers(result, step) == (step.x == x and is_wall_of(floors, index, step))
  }

  floor = floors[index]
  is_side = floor.climbs is some(:north | :south)
  openings = if is_side { List<Span>() } else { openings_in(floors, index, x) }
  left = without(floor.area.y, openings)
  walls = left.map(y => Rect { x: span(x, x), y })

  walls
}

spec fn have_step(ranges: [Span], from: i32) -> Bool {
  opaque
  any range in ranges { has_step(range, from) }
}

// Floors don't overlap, so one that reaches this edge is on the other side of it.
fn openings_in(floors: [Floor], index: Size, x: i32) -> List<Span> {
  require index < floors.size

  claim every opening in result { opening.overlaps(floors[index].area.y) }
  claim every y: i32 {
    if has_step(floors[index].area.y, y) {
      have_step(result, y) == is_shared(floors, index, Step { x, y })
    }
  }

  edge = floors[index].area.y
  var openings = List<Span>()
  for done, other in floors {
    if done != index and other.area.x.has(x) and other.area.y.overlaps(edge) {
      openings.push(other.area.y)
    }
  }

  openings
}

// What's left of an edge.
fn without(edge: Span, take openings: List<Span>) -> List<Span> {
  proved require every opening in openings { opening.overlaps(edge) }

  claim every range in result { range.low < range.high }
  claim every y: i32 {
    have_step(result, y) == (has_step(edge, y) and not have_step(openings, y))
  }

  spec given = openings
  openings.sort_by(opening => opening.low)
  prove every y: i32 { have_step(openings, y) == have_step(given, y) }
  var left = List<Span>(), from = edge.low
  for done, opening in openings {
    invariant from >= edge.low, every earlier in openings[..done] { earlier.high <= from }
    invariant every y: i32 {
      have_step(left, y) == (y < from and has_step(edge, y) and not have_step(openings, y))
    }

    if from < opening.low { left.push(span(from, opening.low)) }
    from = max(from, opening.high)
  }

  if from < edge.high { left.push(span(from, edge.high)) }
  left
}

// Joins pieces that continue each other. One long wall blocks larger boxes than its pieces would.
fn joined(take pieces: List<Rect>) -> List<Rect> {
  proved require every piece in pieces { is_line(piece) }

  claim every wall in result { is_line(wall) }
  claim every step: Step { covers(result, step) == covers(pieces, step) }

  pieces.sort_by(piece => (piece.x.low, piece.y.low))
  var walls = List<Rect>()
  for done, piece in pieces {
    invariant every wall in walls { is_line(wall) }
    invariant every step: Step { covers(walls, step) == covers(pieces[..done], step) }

    if walls.last() is some(last) and last.touches(piece) {
      walls[walls.size - 1] = last.hull(piece)
    } else {
      walls.push(piece)
    }
  }

  walls
}
