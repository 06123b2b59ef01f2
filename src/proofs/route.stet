// Why the boxes that a move is checked in hold every instant of it, including those between ticks.
part of route

spec fn Move.passes(self, instant: Instant, first: Int, last: Int) -> Bool {
  opaque
  scale = instant.pose.scale
  instant.is_on(@from, @east, @north, @turn)
    and first * scale <= instant.done * @ticks <= last * scale
}

spec fn holds_both_ends(
  range: Span,
  start: Int,
  change: Int,
  first: Int,
  last: Int,
  ticks: Int,
) -> Bool {
  opaque
  (least, most) = ((range.low - start) * ticks, (range.high - start) * ticks)
  ticks > 0 and least <= change * first <= most and least <= change * last <= most
}

proof fn spans_hold_each_instant(
  move: Move,
  first: Int,
  last: Int,
  x: Span,
  y: Span,
  angles: Span,
) {
  require holds_both_ends(x, move.from.at.x, move.east, first, last, move.ticks)
  require holds_both_ends(y, move.from.at.y, move.north, first, last, move.ticks)
  require holds_both_ends(angles, move.from.angle, move.turn, first, last, move.ticks)

  claim every instant: Instant {
    if move.passes(instant, first, last) {
      instant.pose.is_turned_within(angles, 0) and every angle: Span {
        if instant.pose.has_angle_in(angle) { instant.pose.is_in(PoseBox { x, y, angle }) }
      }
    }
  } by {
    (done, scale) = (instant.done, instant.pose.scale)
    holds_between_ends(x, move.from.at.x, move.east, first, last, move.ticks, done, scale)
    holds_between_ends(y, move.from.at.y, move.north, first, last, move.ticks, done, scale)
    holds_between_ends(angles, move.from.angle, move.turn, first, last, move.ticks, done, scale)
  }
}

proof fn holds_between_ends(
  range: Span,
  start: Int,
  change: Int,
  first: Int,
  last: Int,
  ticks: Int,
  done: Int,
  scale: Int,
) {
  require holds_both_ends(range, start, change, first, last, ticks)
  require scale > 0, first * scale <= done * ticks <= last * scale

  claim is_within(start * scale + change * done, scale, range)
}

proof fn full_turns_change_nothing(low: Int, high: Int, piece: Span) {
  spec turns = low.floor_div(full_turn)

  require i32.min_value() <= low <= i32.max_value()
  require piece.low == low - turns * full_turn, piece.high == high - turns * full_turn

  claim every pose: ExactPose {
    if low * pose.scale <= pose.angle <= high * pose.scale { pose.has_angle_in(piece) }
  } by {
    prove pose.is_turned_within(piece, i32(turns))
  }
}
