// What she types to describe the job, and how it's read.
import time
import ./best
import ./geometry { Rect }
import ./job { Adhesive, Flaw, Job, Load, Reach, Seconds, Setup, SupplyPlace, Tiler }
import ./layout { Offset, Pattern, TileSide }
import ./room { Door, Position, Room, Span, Wall }

pub table Field | label: Str      | sample: Str         | hint: Str {
  room          | "Room"          | "2200 x 1500"       | "Width x depth in mm, as you look in from the door. Each is 500 to 20000."
  door          | "Door"          | "800 at 400"        | "Its width (500 or more) at its distance from the left wall."
  bathroom      | "Bathroom door" | "700 at 100 right"  | "Width at distance, then left, far, right or near. Measure from the far or left end of that wall. Leave it blank if there's none."
  fixtures      | "Fixtures"      | "600 x 450 at 0, 0" | "What you won't tile, such as a bath or the corner of an L: width x depth at distance from the left wall, from the far wall. Put ; between them."
  tile          | "Tile"          | "400 x 300"         | "Width x depth in mm, with one joint included. Each is 50 to 3000."
  offset        | "Row offset"    | "1/2"               | "How far each row shifts: 0, 1/3, 25% or a number of mm, less than one tile."
  first_tile    | "First tile"    | "whole"             | "The piece in the far left corner: whole for an uncut tile, a size up to the tile's such as 250 x 180, or best to choose the size with the widest cuts."
  setting_time  | "Setting time"  | "24h"               | "How long until a tile can be walked on, such as 24h or 2h 30m, up to 30d."
  open_time     | "Open time"     | "20m"               | "How long adhesive stays wet enough to take a tile, such as 20m."
  reach         | "Reach"         | "600"               | "How far you can lean out to the middle of a tile, from 100 to 1500 mm."
  load          | "Tiles a trip"  | "8"                 | "How many tiles you fetch at once, with their adhesive, from 1 to 1000."
  supplies      | "Supplies"      | "inside"            | "Where they start: inside, in the middle of the room, or outside the door."
  spreading     | "To spread"     | "1m"                | "How long it takes to spread adhesive for one tile, such as 45s or 1m."
  laying        | "To lay"        | "1m 30s"            | "How long it takes to lay one tile, such as 90s or 2m."
  cutting       | "To cut"        | "3m"                | "How much longer a piece takes if it has to be cut, such as 3m."
  loading       | "To load up"    | "2m"                | "How long you spend at the supplies on each trip, such as 2m."
}

pub type Unreadable { pub field: Field }

// What she has typed, in the order of Field.
pub data Form { texts: List<Text> } where texts.size == Field.all.size

pub fn Form.sample() -> Form { Form { texts: Field.all.map(field => copy field.sample) } }

// The job that the form describes, or else what's wrong with it.
pub type Reading = job(Frozen<Job>) | unreadable(Field) | flawed(Flaw)

// Whether she typed exactly this length of time, in any of the ways that std can read one.
spec fn Form.says(self, field: Field, seconds: Int) -> Bool {
  time.parse_duration(@text(field)) is some(typed) and typed.micros() == seconds * 1_000_000
}

pub spec fn Form.has_times_of(self, setup: Setup) -> Bool {
  @says(:setting_time, setup.adhesive.setting_time)
    and @says(:open_time, setup.adhesive.open_time)
    and @says(:spreading, setup.tiler.spreading)
    and @says(:laying, setup.tiler.laying)
    and @says(:cutting, setup.tiler.cutting)
    and @says(:loading, setup.tiler.loading)
}

pub fn Form.read(self) -> Reading {
  claim if result is :job(job) { @has_times_of(job.setup) }

  setup = @setup() catch e { return :unreadable(e.field) }
  job = Job.new(setup) catch flaw { return :flawed(flaw) }
  :job(Frozen.of(job))
}

fn Form.setup(self) -> Setup {
  room = @room()
  Setup {
    room,
    pattern: @pattern(room),
    adhesive: Adhesive {
      setting_time: @parse(:setting_time, parse_seconds),
      open_time: @parse(:open_time, parse_seconds),
    },
    supplies: @parse(:supplies, text => SupplyPlace.from_name(text)),
    tiler: Tiler {
      reach: @parse(:reach, text => Reach.of(try parse_length(text))),
      load: @parse(:load, text => Load.of(try text.to_int())),
      spreading: @parse(:spreading, parse_seconds),
      laying: @parse(:laying, parse_seconds),
      cutting: @parse(:cutting, parse_seconds),
      loading: @parse(:loading, parse_seconds),
    },
  }
}

fn Form.room(self) -> Room {
  (width, depth) = @parse(:room, parse_room_size)
  exit = @parse(:door, text => parse_door(text, :near))
  has_bathroom = not @texts[Int(Field.bathroom)].is_blank()
  bathroom: Door? = if has_bathroom { @parse(:bathroom, parse_door_and_wall) } else { none }
  Room { width, depth, exit, bathroom, fixtures: @parse(:fixtures, parse_fixtures) }
}

fn Form.pattern(self, room: Room) -> Pattern {
  (tile_width, tile_depth) = @parse(:tile, parse_tile_size)
  offset = @parse(:offset, text => parse_offset(text, tile_width))
  whole = Pattern { tile_width, tile_depth, offset }
  if @text(:first_tile) == "best" { return best.pattern_for(room, whole) }
  @parse(:first_tile, text => parse_first_tile(text, whole))
}

fn Form.parse<T: Owned>(self, field: Field, parser: fn(Str) -> T?) -> T {
  parser(@text(field)) else fail Unreadable { field }
}

fn Form.text(self, field: Field) -> Text {
  @texts[Int(field)].trim().lower_ascii().replace("×", "x")
}

fn parse_length(text: Str) -> Position? {
  Position.of(try text.trim().trim_suffix("mm").trim().to_int())
}

fn parse_pair(text: Str, separator: Str) -> (Position, Position)? {
  (first, second) = text.cut_text(separator)
  (try parse_length(first), try parse_length(try second))
}

fn parse_room_size(text: Str) -> (Span, Span)? {
  (width, depth) = try parse_pair(text, "x")
  (try Span.of(width), try Span.of(depth))
}

fn parse_tile_size(text: Str) -> (TileSide, TileSide)? {
  (width, depth) = try parse_pair(text, "x")
  (try TileSide.of(width), try TileSide.of(depth))
}

fn parse_door(text: Str, wall: Wall) -> Door? {
  (width, start) = try parse_pair(text, "at")
  Door { wall, start, width: try Span.of(width) }
}

fn parse_door_and_wall(text: Str) -> Door? {
  (door, wall) = text.cut_last(' ')
  parse_door(door, try Wall.from_name(try wall))
}

fn parse_fixtures(text: Str) -> List<Rect>? {
  var fixtures = List<Rect>()
  for entry in text.split(';') {
    if entry.is_blank() { continue }
    (size, place) = entry.cut_text("at")
    (width, depth) = try parse_pair(size, "x")
    (left, top) = try parse_pair(try place, ",")
    if width == 0 or depth == 0 { return none }
    fixtures.push(Rect.sized(left, top, width, depth))
  }

  fixtures
}

fn parse_offset(text: Str, tile_width: TileSide) -> Offset? {
  (numerator, denominator): (Int, Int) = if text.contains("/") {
    try parse_pair(text, "/")
  } else if text.strip_suffix("%") is some(percent) {
    (try percent.trim().to_int(), 100)
  } else {
    (try parse_length(text), tile_width)
  }

  if 0 <= numerator < denominator <= 3000 { Offset { numerator, denominator } } else { none }
}

fn parse_first_tile(text: Str, whole: Pattern) -> Pattern? {
  if text == "whole" { return whole }
  (width, depth) = try parse_pair(text, "x")
  whole.starting_with(width, depth)
}

// A unit is required, since 24 could mean hours or minutes.
fn parse_seconds(text: Str) -> Seconds? {
  duration = try time.parse_duration(text)
  if duration != Duration.from_seconds(duration.seconds()) { return none }
  Seconds.of(duration.seconds())
}
