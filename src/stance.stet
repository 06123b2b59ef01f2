// The ways to hold a sofa, and the room that it takes in each and while it changes between them.
import ./space { Angle, Rect, span, units_per_mm }
import ./trig { full_turn, quarter_turn }

pub type Stance = upright | back | end

// A stance, or a change either way between two. Each is a layer of poses with a footprint and a
// height of its own, and a change's layer is the only way from one of its stances to the other.
pub table Layer    | first: Stance | second: Stance {
  upright          | :upright      | :upright
  back             | :back         | :back
  end              | :end          | :end
  upright_and_back | :upright      | :back
  upright_and_end  | :upright      | :end
  back_and_end     | :back         | :end
}

// The layer that a move from one stance to another is made in.
pub table layer_between(from: Stance, to: Stance) -> Layer {
  :upright          | :upright          => :upright
  :back             | :back             => :back
  :end              | :end              => :end
  :upright or :back | :upright or :back => :upright_and_back
  :upright or :end  | :upright or :end  => :upright_and_end
  _                 | _                 => :back_and_end
}

claim every from: Stance {
  every to: Stance {
    layer = layer_between(from, to)
    (layer.first, layer.second) == (from, to) or (layer.first, layer.second) == (to, from)
  }
}

pub fn Stance.layer(self) -> Layer { layer_between(self, self) }
pub fn Layer.is_change(self) -> Bool { @first != @second }

// How much more the sofa's angle is in one of this layer's stances than in the layer itself.
pub fn Layer.turn_to(self, stance: Stance) -> Int {
  if self is :back_and_end and stance is :end { quarter_turn } else { 0 }
}

// The same from any layer to another. It's none unless one is a change, and the other its stance.
pub fn Layer.turn_into(self, other: Layer) -> Int? {
  if @is_change() == other.is_change() { return none }
  (change, stance, sign) = if @is_change() { (self, other.first, 1) } else { (other, @first, -1) }
  if stance == change.first or stance == change.second {
    sign * change.turn_to(stance)
  } else {
    none
  }
}

// The angle of this layer's footprint, if the sofa is at this angle in one of its stances.
pub fn Layer.angle_from(self, stance: Stance, angle: Angle) -> Angle {
  (angle - @turn_to(stance)).floor_mod(full_turn)
}

// The room that something takes at an angle of 0, in millimetres.
pub data Bulk { east_west: Size, north_south: Size, height: Size }

pub fn Layer.bulk(self, upright: Bulk) -> Bulk {
  Bulk { east_west: length, north_south: depth, height } = upright
  (east_west, north_south, tall) = match self {
    :upright => (length, depth, height)
    :back => (length, height, depth)
    :end => (height, depth, length)
    :upright_and_back => (length, diagonal(depth, height), diagonal(depth, height))
    :upright_and_end => (diagonal(length, height), depth, diagonal(length, height))
    :back_and_end => (diagonal(length, depth), height, diagonal(length, depth))
  }

  Bulk { east_west, north_south, height: tall }
}

// Rule 1 would mean little if a change took less room than the sofa does just before or after it.
pub proof fn a_change_has_room_for_both_stances(from: Stance, to: Stance, sofa: Bulk) {
  spec layer = layer_between(from, to)
  claim if layer.bulk(sofa) returns room and from.layer().bulk(sofa) returns held {
    held.height <= room.height
      and if layer.turn_to(from) == 0 {
        held.east_west <= room.east_west and held.north_south <= room.north_south
      } else {
        held.north_south <= room.east_west and held.east_west <= room.north_south
      }
  }
}

// It's rounded up.
fn diagonal(a: Size, b: Size) -> Size {
  claim result * result >= a * a + b * b
  claim result == 0 or (result - 1) * (result - 1) < a * a + b * b
  claim result >= a, result >= b

  square = a * a + b * b
  root = square.isqrt()
  if root * root == square { root } else { root + 1 }
}

pub fn Bulk.footprint(self) -> Rect {
  claim result.x.width() == @east_west * units_per_mm, result.x.low == -result.x.high
  claim result.y.width() == @north_south * units_per_mm, result.y.low == -result.y.high

  (x, y) = (@east_west * units_per_mm / 2, @north_south * units_per_mm / 2)
  Rect { x: span(-x, x), y: span(-y, y) }
}
