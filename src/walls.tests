import ./helpers { mm_point, mm_rect }
import ./plan { Heading }
import ./space { Point }

fn plan_of(floors: List<Floor>) -> Plan {
  Plan {
    sofa: [],
    height: none,
    floors,
    obstacles: [],
    ceilings: [],
    start: mm_point(0, 0),
    goal: mm_point(0, 0),
  }
}

test "a flight and a landing in line share their side walls" {
  walls = walls_of(plan_of([
    Floor { area: mm_rect(0, 9, 0, 20), climbs: :north },
    Floor { area: mm_rect(0, 9, 20, 30), climbs: none },
  ]))

  expect walls
    == [mm_rect(0, 0, 0, 30), mm_rect(9, 9, 0, 30), mm_rect(0, 9, 0, 0), mm_rect(0, 9, 30, 30)]
}

test "obstacles count as walls" {
  post = mm_rect(1, 2, 3, 4)
  expect walls_of(Plan { ..plan_of([]), obstacles: [post] }) == [post]
}

type Line = Int where 0 <= it <= 4
data Piece { x: Line, y: Line, width: Line, depth: Line, climbs: Heading? }

// Whether a step between two squares of the grid would meet a wall, going by the rule in words.
fn is_barred(floors: [Floor], from: Point, to: Point) -> Bool {
  here = floors.find_where(floor => floor.area.has(from))
  there = floors.find_where(floor => floor.area.has(to))
  if here == there { return false }
  (some(a), some(b)) = (here, there) else return true

  [floors[a], floors[b]].any(floor => {
    if from.x == to.x {
      floor.climbs is some(:east | :west)
    } else {
      floor.climbs is some(:north | :south)
    }
  })
}

test "the walls match a model on a grid of 2 mm squares" (pieces: List<Piece>) {
  var floors = List<Floor>()
  for Piece { x, y, width, depth, climbs } in pieces {
    area = mm_rect(2 * x, 2 * (x + width + 1), 2 * y, 2 * (y + depth + 1))
    if not floors.any(floor => floor.area.overlaps(area)) { floors.push(Floor { area, climbs }) }
  }

  walls = walls_of(plan_of(floors))
  for x in -1..20 by 2 {
    for y in -1..20 by 2 {
      for (east, north) in [(1, 0), (0, 1)] {
        expect walls.any(wall => wall.has(mm_point(x + east, y + north)))
          == is_barred(floors, mm_point(x, y), mm_point(x + 2 * east, y + 2 * north))
      }
    }
  }
}
