import ./form { Form }
import ./layout { Offset }
import ./room { Door, Span, Wall }
import ./samples { UpTo6, plain_setup }

fn picture(rehearsal: Rehearsal, size: (Int, Int), zoom: Zoom, marks: Marks = Marks {}) -> Text {
  var frame = Frame.new(size)
  draw(edit frame, rehearsal, marks, zoom)
  frame.text()
}

fn plan_picture(rehearsal: Rehearsal, size: (Int, Int), numbers: Map<Size, Int> = Map()) -> Text {
  var frame = Frame.new(size)
  draw_plan(edit frame, rehearsal, numbers)
  frame.text()
}

fn sample() -> Rehearsal {
  :job(job) = Form.sample().read() else panic("the sample isn't a job")
  Rehearsal.new(job)
}

test "the map shows each piece's state, the aim and the figure" {
  var rehearsal = Rehearsal.new(Job.new(plain_setup(1000, 1000)))
  rehearsal.act(:fetch)
  rehearsal.act(:spread(2))
  marks = Marks { highlighted: 2, in_reach: Set.of([2, 3]), isolated: Set.of([1]) }
  expect picture(rehearsal, (21, 15), :close, marks).lines() == [
    "┏━━━━━━━━━━━━━━━━━━━┓",
    "┃         │!!!!!!!!!┃",
    "┃         │!!!!!!!!!┃",
    "┃         │!!!!!!!!!┃",
    "┃         │!!!!!!!!!┃",
    "┃─────────┼─────────┃",
    "┃≈≈≈≈≈≈≈≈≈│·········┃",
    "┃≈≈≈≈≈≈≈≈≈│·········┃",
    "┃≈≈≈≈◆≈≈≈≈│·········┃",
    "┃≈≈≈≈≈≈≈≈≈│·········┃",
    "┃─╭───────╮━━━━━━━━━┛",
    "┃ │   O   │",
    `┃ │  /|\  │`,
    "┃ │  _Λ_  │",
    "┃ ╰───────╯",
  ]
}

test "a large room scrolls with her, unless she asks for all of it" {
  rehearsal = Rehearsal.new(Job.new(plain_setup(9000, 9000)))
  close = picture(rehearsal, (54, 20), :close)
  expect close.contains("_Λ_") and not close.contains("┓")

  whole = picture(rehearsal, (54, 20), :whole_room)
  expect whole.contains("@") and whole.contains("┓")
}

test "the doors, the fixture and the supplies are shown, but a plan leaves out what moves" {
  expect picture(sample(), (54, 20), :close).contains(each("WC", "///", "stock"))
  plan = plan_picture(sample(), (54, 20), Map.of_pairs([(1, 17)]))
  expect plan.contains("exit") and plan.contains("17") and not plan.contains("stock")
}

test "any size of screen can be drawn on" {
  size = (each(0, 1, 2, 9, 400), each(0, 1, 2, 5, 150))
  expect picture(sample(), size, each(Zoom.all), Marks { highlighted: 0 }).lines().size <= size.1
  expect plan_picture(sample(), size).lines().size <= size.1
}

test "the far wall of a hallway is whole, opposite its door" {
  var setup = plain_setup(6000, 900)
  setup.room.exit = Door { wall: :near, start: 2000, width: 800 }
  shown = picture(Rehearsal.new(Job.new(setup)), (40, 15), :whole_room)
  expect shown.contains("┏{"━".repeat(29)}┓")
}

test "a room that's thinner than one row of the picture is still drawn" {
  shown = picture(Rehearsal.new(Job.new(plain_setup(16_000, 500))), (40, 20), :whole_room)
  expect shown.contains("━┓") and shown.contains("━┛")
}

test "a wall is drawn wherever there's no door, in a room of any shape" (
  size: (Span, Span),
  bathroom: Wall,
  columns: u8,
) {
  var setup = plain_setup(size.0, size.1)
  if bathroom is not :near {
    setup.room.bathroom = Door { wall: bathroom, start: 0, width: 500 }
  }

  setup.pattern.tile_width = 1000
  setup.tiler.reach = 1500
  rehearsal = Rehearsal.new(Job.new(setup))
  screen = (40 + columns / 4, 20)
  lines = plan_picture(rehearsal, screen).lines().map(line => line.char_list())
  camera = camera_for(rehearsal, none, screen.0, screen.1, :whole_room)

  floor = to_cells(setup.room.area(), camera.scale)
  post = to_cell(Point { x: 500, y: 500 }, camera.scale)
  for y in floor.top..=floor.bottom {
    for x in floor.left..=floor.right {
      is_wall = Wall.all.any(wall => {
        (is_on_it, is_at_door) = match wall {
          :left => (x == floor.left, y <= post.y)
          :right => (x == floor.right, y <= post.y)
          :far => (y == floor.top, x <= post.x)
          :near => (y == floor.bottom, x <= post.x)
        }

        is_on_it and not (is_at_door and (wall == bathroom or wall is :near))
      })

      if not is_wall { continue }
      drawn = lines[y - camera.shown.top + camera.margin.y][x - camera.shown.left + camera.margin.x]

      // At a coarse scale, a door's label may be written over the wall.
      expect "┃━┛┓┫┗┏┣┻┳╋exitWC".contains("{drawn}")
    }
  }
}

// Each piece is numbered by its position, counting from `first`.
fn numbered(job: Job, first: Int) -> Map<Size, Int> {
  Map.of_pairs(List.filled_by(job.pieces.size, index => (index, first + index)))
}

test "a number isn't written over a joint, even on a narrow or a notched piece" {
  var setup = plain_setup(4300, 800)
  setup.pattern.tile_width = 200
  setup.pattern.tile_depth = 400
  var job = Job.new(setup)
  expect plan_picture(Rehearsal.new(job), (78, 20), numbered(job, 1)).contains("│10│11 │12│13│")

  // This leaves an L whose arms are 20 mm wide.
  setup = plain_setup(1500, 1000)
  setup.room.fixtures = [Rect.sized(1020, 0, 480, 480)]
  job = Job.new(setup)
  expect not plan_picture(Rehearsal.new(job), (78, 40), numbered(job, 1)).contains("3")
}

test "each number in the picture is wholly on its own piece, and is there if a plain piece has room" (
  size: (UpTo6, UpTo6),
  tile: (UpTo6, UpTo6),
  shift: UpTo6,
  block: (UpTo6, UpTo6),
  digits: UpTo6,
) {
  var setup = plain_setup(1500 + size.0 * 470, 1500 + size.1 * 130)
  setup.pattern.tile_width = 130 + tile.0 * 70
  setup.pattern.tile_depth = 170 + tile.1 * 70
  setup.pattern.offset = Offset { numerator: shift, denominator: 7 }
  setup.room.fixtures = [Rect.sized(600 + block.0 * 43, 0, 610, 300 + block.1 * 47)]
  setup.tiler.reach = 1500
  job = Job.new(setup) catch :floor_out_of_reach(_) { return }
  rehearsal = Rehearsal.new(job)
  numbers = numbered(job, [1, 10, 100, 1000][digits % 4])
  screen = (78, rows_needed(job, 78))
  camera = camera_for(rehearsal, none, screen.0, screen.1, :whole_room)
  plain = plan_picture(rehearsal, screen).lines().map(line => line.char_list())

  var written = Map<Size, Text>()
  for row, line in plan_picture(rehearsal, screen, numbers).lines() {
    for column, char in line.char_list() {
      if char == plain[row].get(column) { continue }
      expect plain[row].get(column) == ' '
      point = Point {
        x: (column + camera.shown.left - camera.margin.x) * camera.scale,
        y: (row + camera.shown.top - camera.margin.y) * 2 * camera.scale,
      }

      owner = job.pieces.find_where(piece => piece.parts.any(part => part.has(point)))
      written.get_or_insert(owner else panic("it's on no piece"), "").push_char(char)
    }
  }

  for index, piece in job.pieces {
    label = "{numbers[index]}"
    cells = to_cells(piece.bounds, camera.scale)
    has_room = piece.parts.size == 1 and cells.width() > label.size and cells.depth() > 1
    if has_room or written.has(index) { expect written.get(index) == label }
  }
}

test "a thin fixture is drawn over a joint, across a piece and beside a wall" {
  var setup = plain_setup(1000, 1000)
  setup.room.fixtures = [
    Rect.sized(0, 500, 300, 10),
    Rect.sized(710, 0, 10, 350),
    Rect.sized(990, 600, 10, 400),
  ]
  setup.tiler.reach = 1500
  expect plan_picture(Rehearsal.new(Job.new(setup)), (21, 15)).lines()[..11] == [
    "┏━━━━━━━━━━━━━━━━━━━┓",
    "┃         │   /     ┃",
    "┃         │   /     ┃",
    "┃         │   /     ┃",
    "┃         │         ┃",
    "┃/////────┼─────────┃",
    "┃         │        /┃",
    "┃         │        /┃",
    "┃         │        /┃",
    "┃         │        /┃",
    "┃─────────┏━━━━━━━━━┛",
  ]
}

// How far along one side of the room a fixture starts, and how far it runs. It's often thin, and
// often against a wall.
data Stretch { place: UpTo6, shift: u8, length: UpTo6 }

fn Stretch.within(self, side: Int) -> (Int, Int) {
  length = min([10, 900, 1, 75, 100, 260, side][@length], side)
  spare = side - length
  (min(spare * [3, 0, 6, 1, 2, 4, 5][@place] / 6 + @shift, spare), length)
}

test "every fixture shows all along its length, and only there, however thin it is" (
  size: (Span, Span),
  stretches: (Stretch, Stretch),
  columns: u8,
) {
  var setup = plain_setup(size.0, size.1)
  ((left, width), (top, depth)) = (stretches.0.within(size.0), stretches.1.within(size.1))
  fixture = Rect.sized(left, top, width, depth)
  setup.room.fixtures = [fixture]
  setup.pattern.tile_width = 1000
  setup.tiler.reach = 1500

  // The form draws a job with floor that's out of reach too.
  job: Job = Job.new(setup) catch flaw {
    :floor_out_of_reach(unreached) = flaw else {
      expect flaw is :exit_blocked
      return
    }

    unreached.job
  }

  rehearsal = Rehearsal.new(job)
  screen = (40 + columns / 4, 16 + columns % 4 * 8)
  maps =
    Zoom.all.map(zoom => (zoom, picture(rehearsal, screen, zoom, Marks { shows_figure: false })))
  for (zoom, drawn) in maps + [(Zoom.whole_room, plan_picture(rehearsal, screen))] {
    camera = camera_for(rehearsal, none, screen.0, screen.1, zoom)
    var slashes = List<Point>()
    for row, line in drawn.lines() {
      for column, char in line.char_list() {
        x = column + camera.shown.left - camera.margin.x
        if char == '/' {
          slashes.push(Point { x, y: row + camera.shown.top - camera.margin.y })
        }
      }
    }

    place = to_cells(fixture, camera.scale)
    near = Rect.sized(place.left - 1, place.top - 1, place.width() + 3, place.depth() + 3)
    expect slashes.all(slash => near.has(slash))

    // It may have scrolled off the screen, or the room may be drawn as nothing but its walls.
    floor = to_cells(setup.room.area(), camera.scale)
    if not camera.shown.encloses(near.shared_with(floor)) { continue }
    if floor.width() < 2 or floor.depth() < 2 { continue }
    expect not slashes.is_empty()
    for x in place.left + 1..place.right { expect slashes.any(slash => slash.x == x) }
    for y in place.top + 1..place.bottom { expect slashes.any(slash => slash.y == y) }
  }
}
