fn form_with(field: Field, text: Str) -> Form {
  var form = Form.sample()
  form.texts[Int(field)] = text
  form
}

test "the sample is read as it's written" {
  :job(job) = Form.sample().read() else panic("the sample isn't a job")
  expect job.setup == Setup {
    room: Room {
      width: 2200,
      depth: 1500,
      exit: Door { wall: :near, start: 400, width: 800 },
      bathroom: Door { wall: :right, start: 100, width: 700 },
      fixtures: [Rect.sized(0, 0, 600, 450)],
    },
    pattern: Pattern {
      tile_width: 400,
      tile_depth: 300,
      offset: Offset { numerator: 1, denominator: 2 },
    },
    adhesive: Adhesive { open_time: 20 * 60, setting_time: 24 * 3600 },
    tiler: Tiler { reach: 600, load: 8, spreading: 60, laying: 90, cutting: 180, loading: 120 },
    supplies: :inside,
  }
}

test "an offset is a fraction, a percentage or a length" {
  expect parse_offset("1/3", 400) == Offset { numerator: 1, denominator: 3 }
  expect parse_offset("25%", 400) == Offset { numerator: 25, denominator: 100 }
  expect parse_offset("150 mm", 400) == Offset { numerator: 150, denominator: 400 }
  expect parse_offset("0", 400) == Offset { numerator: 0, denominator: 400 }
  expect parse_offset(each("400", "1/0", "1/1", "100%", "-5%", "", "half"), 400) is none
}

test "the first tile is whole, or a size from 1 mm up to the tile's" {
  expect form_with(:first_tile, each(" Whole", "400 x 300")).read() == Form.sample().read()
  expect form_with(:first_tile, "250mm × 180").setup().pattern.first_tile() == (250, 180)
  expect form_with(:first_tile, "1x1").setup().pattern.first_tile() == (1, 1)
  expect form_with(:first_tile, each("401 x 300", "400 x 301", "0 x 1", "1 x 0", "1 x 1 x 1"))
      .read()
    == :unreadable(:first_tile)
}

test "best leaves the form to refuse fixtures that stick out or leave no floor" {
  var form = form_with(:first_tile, "best")
  (fixtures, flaw) = each(
    ("20000 x 20000 at 100, 100; 5 x 5 at 20000, 20000", Flaw.fixture_outside),
    ("2200 x 1500 at 0, 0", Flaw.exit_blocked),
  )
  form.texts[Int(Field.fixtures)] = fixtures
  expect form.read() == :flawed(flaw)
}

test "a time needs a unit, and is a whole number of seconds" {
  expect parse_seconds("2h 30m") == 9000 and parse_seconds("3 hours") == 10_800
  expect parse_seconds(each("24", "0s", "-1h", "31d", "1.5s", "")) is none
}

test "spaces, capitals and units don't matter" {
  expect form_with(:room, each("2200X1500", " 2200 mm × 1500mm ")).read() == Form.sample().read()
}

test "the bathroom and the fixtures are optional, and there may be several fixtures" {
  expect form_with(:bathroom, " ").setup().room.bathroom is none
  expect form_with(:fixtures, "").setup().room.fixtures == []
  expect form_with(:fixtures, "1x2 at 3,4; 5x6 at 7,8;").setup().room.fixtures
    == [Rect.sized(3, 4, 1, 2), Rect.sized(7, 8, 5, 6)]
}

test "a mistake names its field" {
  field = each(Field.all)
  expect form_with(field, each("?", "-1", "99999999999999999999")).read() == :unreadable(field)
}

test "a size that's out of range is refused" {
  expect form_with(:room, each("499 x 1500", "2200 x 20001")).read() == :unreadable(:room)
  expect form_with(:tile, each("49 x 300", "300 x 3001")).read() == :unreadable(:tile)
  expect form_with(:fixtures, "0 x 5 at 0, 0").read() == :unreadable(:fixtures)
  expect form_with(:door, "800 at 1401").read() == :flawed(:exit_past_corner)
}

test "no text crashes the form" (field: Field, text: Text) { _ = form_with(field, text).read() }

type Side = Int where 1 <= it <= 20_000
type Block = (Position, Position, Side, Side)

fn typed_time(seconds: Int) -> Text {
  "{seconds / 86_400}d {seconds / 3600 % 24}h {seconds / 60 % 60}m {seconds % 60}s"
}

test "every field is read as it's typed, over the whole of its range" (
  size: (Span, Span),
  exit: (Position, Span),
  bathroom: Door,
  blocks: List<Block>,
  pattern: Pattern,
  adhesive: Adhesive,
  tiler: Tiler,
  supplies: SupplyPlace,
) {
  texts = Field.all.map(field => match field {
    :room => "{size.0} x {size.1}"
    :door => "{exit.1} at {exit.0}"
    :bathroom => "{bathroom.width} at {bathroom.start} {bathroom.wall.name}"
    :fixtures => blocks.map(((x, y, width, depth)) => "{width} x {depth} at {x}, {y}").join("; ")
    :tile => "{pattern.tile_width} x {pattern.tile_depth}"
    :offset => "{pattern.offset.numerator}/{pattern.offset.denominator}"
    :first_tile =>
      "{pattern.tile_width - pattern.left_trim} x {pattern.tile_depth - pattern.far_trim}"
    :setting_time => typed_time(adhesive.setting_time)
    :open_time => typed_time(adhesive.open_time)
    :reach => "{tiler.reach}"
    :load => "{tiler.load}"
    :supplies => "{supplies.name}"
    :spreading => typed_time(tiler.spreading)
    :laying => typed_time(tiler.laying)
    :cutting => typed_time(tiler.cutting)
    :loading => typed_time(tiler.loading)
  })

  room = Room {
    width: size.0,
    depth: size.1,
    exit: Door { wall: :near, start: exit.0, width: exit.1 },
    bathroom,
    fixtures: blocks.map(((x, y, width, depth)) => Rect.sized(x, y, width, depth)),
  }

  expect Form { texts }.setup() == Setup { room, pattern, adhesive, tiler, supplies }
}
