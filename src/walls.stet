// Works out where a plan's walls are. Floors that share an edge open into each other there, except
// along the side of a flight, which always has a wall or a banister. Walls have no thickness.
import ./plan { Floor, Plan }
import ./space { Rect, Span, span }

// Everything that the sofa mustn't touch: the walls, and then the obstacles.
pub fn walls_of(plan: Plan) -> List<Rect> {
  across = north_south_walls(plan.floors.map(floor => mirrored_floor(floor)))
  north_south_walls(plan.floors) + across.map(wall => mirrored(wall)) + plan.obstacles
}

// Swaps x and y, so that east-west walls can be found as north-south ones.
fn mirrored(area: Rect) -> Rect { Rect { x: area.y, y: area.x } }

fn mirrored_floor(floor: Floor) -> Floor {
  Floor {
    area: mirrored(floor.area),
    climbs: match floor.climbs {
      some(:north) => :east
      some(:east) => :north
      some(:south) => :west
      some(:west) => :south
      none => none
    },
  }
}

fn north_south_walls(floors: [Floor]) -> List<Rect> {
  var pieces = List<Rect>()
  for index, floor in floors {
    for x in [floor.area.x.low, floor.area.x.high] {
      var openings = List<Span>()
      if floor.climbs is not some(:north | :south) {
        for other_index, other in floors {
          // Floors don't overlap, so one that reaches this edge is on the other side of it.
          if other_index != index and other.area.x.has(x) and other.area.y.overlaps(floor.area.y) {
            openings.push(other.area.y)
          }
        }
      }

      for y in without(floor.area.y, openings) { pieces.push(Rect { x: span(x, x), y }) }
    }
  }

  joined(pieces)
}

// What's left of an edge, given openings that overlap it and not each other.
fn without(edge: Span, take openings: List<Span>) -> List<Span> {
  openings.sort_by(opening => opening.low)
  var left = List<Span>(), from = edge.low
  for opening in openings {
    if from < opening.low { left.push(span(from, opening.low)) }
    from = opening.high
  }

  if from < edge.high { left.push(span(from, edge.high)) }
  left
}

// Joins pieces that continue each other. One long wall blocks larger boxes than its pieces would.
fn joined(take pieces: List<Rect>) -> List<Rect> {
  pieces.sort_by(piece => (piece.x.low, piece.y.low))
  var walls = List<Rect>()
  for piece in pieces {
    if walls.last() is some(last) and last.x == piece.x and piece.y.low <= last.y.high {
      walls[walls.size - 1] = last.hull(piece)
    } else {
      walls.push(piece)
    }
  }

  walls
}
