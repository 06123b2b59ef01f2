// A sofa and a staircase in plan view, and the text that describes them. README.md has the format.
import ./space { Coordinate, Point, Rect, Span, hull_of, max_mm, span, units_per_mm }
import ./stance { Bulk, Layer }

pub type Heading = north | east | south | west

// A flight, with the way that it climbs, or else a landing or a room.
pub data Floor { area: Rect, climbs: Heading? }

// In whole millimetres.
pub type Height = Int where 1 <= it <= max_mm

pub data Ceiling { area: Rect, headroom: Height }

// The sofa is its body and any chaises, as they lie at an angle of 0 with the body's middle at the
// origin. Its back is then to the north. There are no ceilings unless it has a height.
pub data Plan {
  sofa: List<Rect>,
  height: Height?,
  floors: List<Floor>,
  obstacles: List<Rect>,
  ceilings: List<Ceiling>,
  start: Point,
  goal: Point,
}

pub table Problem | message: Str {
  unknown_line    | "expected sofa, chaise, room, landing, flight, obstacle, ceiling, start or goal"
  bad_sofa        | "expected sofa LENGTH DEPTH [HEIGHT]"
  bad_chaise      | "expected chaise left|right WIDTH DEPTH"
  bad_area        | "expected two ranges, as in 0..900 2000..4500"
  bad_flight      | "expected flight X1..X2 Y1..Y2 north|east|south|west"
  bad_ceiling     | "expected ceiling X1..X2 Y1..Y2 HEIGHT"
  bad_mark        | "expected a position, X Y"
  bad_number      | "expected whole millimetres, from -100000 to 100000"
  bad_height      | "expected a height in whole millimetres, from 1 to 100000"
  backward_range  | "a range has to run from low to high"
  no_size         | "a sofa or a floor has to be more than 0 mm each way"
  early_chaise    | "a chaise has to come after its sofa"
  misfit_chaise   | "a chaise has to be deeper than its sofa, and no wider than the sofa is long"
  repeated        | "a plan has only one sofa, one start and one goal"
  overlap         | "this floor overlaps an earlier one, and a plan can only have one storey there"
  no_sofa         | "there's no sofa"
  no_height       | "a ceiling needs the sofa's height, as in sofa LENGTH DEPTH HEIGHT"
  no_start        | "there's no start"
  no_goal         | "there's no goal"
  start_off_floor | "the start isn't on any floor"
  goal_off_floor  | "the goal isn't on any floor"
}

pub data PlanError { line_number: Int?, problem: Problem }

pub fn PlanError.message(self) -> Text {
  place = if @line_number is some(number) { "line {number} of the plan" } else { "in the plan" }
  "{place}: {@problem.message}"
}

pub fn parse(text: [u8]) -> Plan {
  var parser = Parser()
  parser.add(text)
  parser.finish()
}

// Reads a plan a piece at a time. It fails at the first mistake, so that a large file of another
// kind is never held in memory.
pub type Parser {
  draft: Draft = Draft {},
  line_number: Int = 1,
  // What earlier pieces had of that line. It has no runs of spaces, and ends at any '#'.
  line: List<u8> = [],
}

pub fn Parser.new() -> Parser { Parser {} }

pub fn Parser.add(edit self, piece: [u8]) {
  var rest = piece
  while rest.find('\n') is some(end) {
    @line.extend(rest[..end])
    @end_line()
    rest = rest[end + 1..]
  }

  @keep_unfinished(rest)
}

pub fn Parser.finish(edit self) -> Plan {
  @end_line()
  @draft.finish() catch problem { fail PlanError { line_number: none, problem } }
}

fn Parser.end_line(edit self) {
  @draft.add_line(@line, @line_number)
  @line.clear()
  @line_number += 1
}

// By this many bytes, a line's first word is either whole or too long to be a keyword.
const telling_size = 32

fn Parser.keep_unfinished(edit self, bytes: [u8]) {
  for byte in bytes {
    last = @line.last() else 0
    if last == '#' or byte.is_space() and last.is_space() { continue }
    @line.push(byte)
    if @line.size == telling_size { @ensure_keyword() }
  }
}

// Any other problem may only be that the line isn't finished.
fn Parser.ensure_keyword(self) {
  var scratch = Draft {}
  scratch.add_line(@line, @line_number) catch found {
    if found.problem is :unknown_line { fail found }
  }
}

// A line's words, without any comment.
pub fn words_of(line: Str) -> List<Str> { line.cut('#').0.words().list() }

// The smallest rectangle that holds every floor.
pub fn Plan.extent(self) -> Rect {
  claim every floor in @floors { result.holds(floor.area) }

  hull_of(@floors.map(floor => floor.area))
}

// The room that the sofa's body takes upright, if it has a height.
pub fn Plan.bulk(self) -> Bulk? {
  // The claims of `Scenes.of` use this too, so they wouldn't notice if it mixed up the sizes.
  claim (result is none) == (@height is none)
  claim if result is some(bulk) {
    @height == bulk.height
      and bulk.east_west == @sofa[0].x.width() / units_per_mm
      and bulk.north_south == @sofa[0].y.width() / units_per_mm
  }

  (x, y) = (@sofa[0].x.width(), @sofa[0].y.width())
  Bulk { east_west: x / units_per_mm, north_south: y / units_per_mm, height: try @height }
}

// The sofa's parts in one of its layers, at their true size.
pub fn Plan.footprint(self, layer: Layer) -> List<Rect> {
  if layer is :upright { return @sofa }
  [layer.bulk(@bulk() else panic("only a sofa with a height has other layers")).footprint()]
}

// The ceilings that are obstacles to something that's this many millimetres tall.
pub fn Plan.ceilings_up_to(self, height: Int) -> List<Rect> {
  claim every area: Rect {
    result.has(area)
      == any ceiling in @ceilings { ceiling.area == area and height >= ceiling.headroom }
  }

  @ceilings.filter(ceiling => ceiling.headroom <= height).map(ceiling => ceiling.area)
}

type Draft {
  sofa: List<Rect> = [],
  height: Height? = none,
  floors: List<Floor> = [],
  obstacles: List<Rect> = [],
  ceilings: List<Ceiling> = [],
  start: Point? = none,
  goal: Point? = none,
}

// Only the first line may begin with a byte-order mark. A comment needn't be in UTF-8.
fn Draft.add_line(edit self, line: [u8], line_number: Int) {
  text = line.utf8() else return @add_line(line.utf8_lossy(), line_number)
  words = words_of(if line_number == 1 { text.trim_prefix("\u{feff}") } else { text })
  @add(words) catch problem { fail PlanError { line_number, problem } }
}

fn Draft.add(edit self, words: [Str]) {
  keyword = words.first() else return
  values = words[1..]
  match keyword {
    "sofa" => @add_body(values)
    "chaise" => @add_chaise(values)
    "room" | "landing" => @add_floor(Floor { area: parse_area(values), climbs: none })
    "flight" => @add_floor(parse_flight(values))
    "obstacle" => @obstacles.push(parse_area(values))
    "ceiling" => @ceilings.push(parse_ceiling(values))
    "start" => set_mark(edit @start, values)
    "goal" => set_mark(edit @goal, values)
    else => fail Problem.unknown_line
  }
}

fn Draft.add_body(edit self, values: [Str]) {
  [length, depth, ..] = values else fail Problem.bad_sofa
  if values.size > 3 { fail Problem.bad_sofa }
  if not @sofa.is_empty() { fail Problem.repeated }

  (half_length, half_depth) = (parse_size(length) / 2, parse_size(depth) / 2)
  @sofa.push(Rect { x: span(-half_length, half_length), y: span(-half_depth, half_depth) })
  if values.get(2) is some(height) { @height = parse_height(height) }
}

// A chaise reaches right to the sofa's back. If it were only joined on at the front, a thin wall
// could lie along the seam without being inside either part.
fn Draft.add_chaise(edit self, values: [Str]) {
  [side, width_text, depth_text] = values else fail Problem.bad_chaise
  body = @sofa.first() else fail Problem.early_chaise
  (width, depth) = (parse_size(width_text), parse_size(depth_text))
  if width > body.x.width() or depth <= body.y.width() { fail Problem.misfit_chaise }

  x = match side {
    "left" => span(body.x.low, body.x.low + width)
    "right" => span(body.x.high - width, body.x.high)
    else => fail Problem.bad_chaise
  }

  var chaise = Rect { x, y: span(body.y.high - depth, body.y.high) }
  for edit other in @sofa[1..] { close_seam(edit chaise, edit other) }
  @sofa.push(chaise)
}

// For the same reason, where two chaises meet, the shallower reaches right across the other.
fn close_seam(edit a: Rect, edit b: Rect) {
  if not a.x.touches(b.x) { return }
  across = a.x.hull(b.x)
  if a.y.width() <= b.y.width() { a.x = across } else { b.x = across }
}

fn Draft.add_floor(edit self, floor: Floor) {
  if floor.area.x.width() == 0 or floor.area.y.width() == 0 { fail Problem.no_size }
  if @floors.any(other => other.area.overlaps(floor.area)) { fail Problem.overlap }
  @floors.push(floor)
}

fn Draft.finish(self) -> Plan {
  if @sofa.is_empty() { fail Problem.no_sofa }
  if @height is none and not @ceilings.is_empty() { fail Problem.no_height }
  start = @start else fail Problem.no_start
  goal = @goal else fail Problem.no_goal
  if not @floors.any(floor => floor.area.has(start)) { fail Problem.start_off_floor }
  if not @floors.any(floor => floor.area.has(goal)) { fail Problem.goal_off_floor }

  Plan {
    sofa: @sofa,
    height: @height,
    floors: @floors,
    obstacles: @obstacles,
    ceilings: @ceilings,
    start,
    goal,
  }
}

fn set_mark(edit mark: Point?, values: [Str]) {
  [x, y] = values else fail Problem.bad_mark
  if mark is not none { fail Problem.repeated }
  mark = Point { x: parse_coordinate(x), y: parse_coordinate(y) }
}

fn parse_flight(values: [Str]) -> Floor {
  [_, _, word] = values else fail Problem.bad_flight
  heading = Heading.from_name(word) else fail Problem.bad_flight
  Floor { area: parse_area(values[..2]), climbs: heading }
}

fn parse_ceiling(values: [Str]) -> Ceiling {
  [_, _, headroom] = values else fail Problem.bad_ceiling
  Ceiling { area: parse_area(values[..2]), headroom: parse_height(headroom) }
}

fn parse_height(word: Str) -> Height {
  mm = word.to_int() else fail Problem.bad_height
  Height.of(mm) else fail Problem.bad_height
}

fn parse_area(values: [Str]) -> Rect {
  [x, y] = values else fail Problem.bad_area
  Rect { x: parse_range(x), y: parse_range(y) }
}

fn parse_range(word: Str) -> Span {
  (low_text, some(high_text)) = word.cut_text("..") else fail Problem.bad_area
  (low, high) = (parse_coordinate(low_text), parse_coordinate(high_text))
  if low > high { fail Problem.backward_range }
  span(low, high)
}

fn parse_size(word: Str) -> Int {
  size = parse_coordinate(word)
  if size <= 0 { fail Problem.no_size }
  size
}

fn parse_coordinate(word: Str) -> Coordinate {
  mm = word.to_int() else fail Problem.bad_number
  if not (-max_mm <= mm <= max_mm) { fail Problem.bad_number }
  mm * units_per_mm
}
