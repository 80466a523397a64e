// Draws the room from above, with its door at the bottom.
import extra/tui { Frame, Style }
import ./floor_cells { Cells, to_cell, to_cells }
import ./geometry { Point, Rect }
import ./job { Job }
import ./rehearsal { Condition, Rehearsal }
import ./room { Room }
import ./walking { Spot, body_size, stride }

// What to point out. A number is a position in the job's list of pieces.
pub data Marks {
  shows_figure: Bool = true,
  highlighted: Size? = none,  // the piece that has the ◆
  in_reach: Set<Size> = Set(),
  isolated: Set<Size> = Set(),
}

// `close` keeps every stride visible, and scrolls with her and her aim if the room doesn't fit.
pub type Zoom = close | whole_room

// In millimeters per column.
const scales = [10, 15, 20, 25, 30, 40, 50, 60, 75, 100, 125, 150, 200, 250, 300, 400, 600, 1000]
const finest_printed_scale = 25

// How many characters the map keeps between its edge and the middle of her, or the ◆.
const clearance = 1

pub const aim_style = Style { color: :yellow, bold: true }
pub const alarm_style = Style { color: :red, bold: true }
const faint = Style { dim: true }

pub table texture(condition: Condition) -> (Str, Style) {
  :bare  => (" ", Style {})
  :wet   => ("≈", Style { color: :cyan })
  :dried => ("x", Style { color: :red })
  :fresh => ("▒", Style { color: :numbered(173) })
  :set   => ("░", Style { color: :green })
}

// These are indexed by the sum of a line's arms.
const joints = " │││─┘┐┤─└┌├─┴┬┼".char_list()
const walls = " ┃┃┃━┛┓┫━┗┏┣━┻┳╋".char_list()

// `shown` is the floor that's on the screen, in columns and rows from the room's far left corner.
// Its right and bottom edges are drawn too. `margin` centers it.
data Camera { scale: Int, shown: Rect, margin: Point }

pub fn draw(edit frame: Frame, rehearsal: Rehearsal, marks: Marks, zoom: Zoom) {
  camera = camera_for(rehearsal, marks.highlighted, frame.columns, frame.rows, zoom)
  cells = Cells.new(rehearsal.job, camera.scale, camera.shown)
  draw_floor(
    edit frame,
    camera,
    cells,
    marks.highlighted,
    index => surface(rehearsal, index, marks),
  )
  draw_door_labels(edit frame, camera, rehearsal.job.setup.room)

  draw_square(edit frame, camera, rehearsal.supplies, ["▄▄▄▄▄", "█████", "stock"], "S", :magenta)
  if marks.shows_figure {
    draw_square(edit frame, camera, rehearsal.at, ["  O  ", " /|\\ ", " _Λ_ "], "@", :usual)
  }

  // This comes last, so that it shows however thin the piece is and whatever stands on it.
  if marks.highlighted is some(index) {
    camera.put(
      edit frame,
      to_cell(rehearsal.job.pieces[index].middle(), camera.scale),
      "◆",
      aim_style,
    )
  }
}

// The whole room, with nothing on its pieces but their numbers. Those are by each piece's position.
pub fn draw_plan(edit frame: Frame, rehearsal: Rehearsal, numbers: Map<Size, Int>) {
  camera = camera_for(rehearsal, none, frame.columns, frame.rows, :whole_room)
  cells = Cells.new(rehearsal.job, camera.scale, camera.shown)
  draw_floor(edit frame, camera, cells, none, _ => none)
  draw_door_labels(edit frame, camera, rehearsal.job.setup.room)
  draw_numbers(edit frame, camera, cells, rehearsal.job, numbers)
}

// How many rows the whole room needs on a page, if it's given this many columns.
pub fn rows_needed(job: Job, columns: Size) -> Int {
  scale = max(fitting_scale(job, columns, columns), finest_printed_scale)
  to_cells(extent(job), scale).depth() + 1
}

// The room, and enough of each doorway to show her in it.
fn extent(job: Job) -> Rect {
  room = job.setup.room
  geometry.bounds_of(room.doors().map(door => room.beyond(door).body()) + [room.area()])
}

fn fitting_scale(job: Job, columns: Int, rows: Int) -> Int {
  for scale in scales {
    cells = to_cells(extent(job), scale)
    if cells.width() < columns and cells.depth() < rows { return scale }
  }

  scales[scales.size - 1]
}

// Small tiles are drawn twice as large, if she and all that she could aim at would still fit.
fn close_scale(job: Job, columns: Int, rows: Int) -> Int {
  pattern = job.setup.pattern
  has_small_tiles = pattern.tile_width < stride or pattern.tile_depth < 2 * stride
  fine = stride / 4
  furthest = job.setup.tiler.reach + body_size / 2
  would_fit = furthest.ceil_div(fine) + 2 * clearance < columns
    and furthest.ceil_div(2 * fine) + 2 * clearance < rows
  if has_small_tiles and would_fit { fine } else { stride / 2 }
}

// Centers her in a span of columns or rows, and then slides that just far enough to show another
// place. If it can't hold both, it keeps her.
fn first_shown(her: Int, other: Int, span: Int) -> Int {
  var first = her - span / 2
  for kept in [other, her] {
    first = min(max(first, kept + clearance - span), kept - clearance)
  }

  first
}

fn camera_for(
  rehearsal: Rehearsal,
  highlighted: Size?,
  columns: Int,
  rows: Int,
  zoom: Zoom,
) -> Camera {
  var scale = fitting_scale(rehearsal.job, columns, rows)
  if zoom is :close {
    scale = min(scale, close_scale(rehearsal.job, columns, rows))
  }

  all = to_cells(extent(rehearsal.job), scale)
  width = min(all.width(), columns - 1)
  depth = min(all.depth(), rows - 1)
  her = to_cell(rehearsal.at.center(), scale)
  other = highlighted.map(index => to_cell(rehearsal.job.pieces[index].middle(), scale)) else her
  left = first_shown(her.x, other.x, width).clamp(all.left, all.right - width)
  top = first_shown(her.y, other.y, depth).clamp(all.top, all.bottom - depth)
  margin = Point { x: (columns - 1 - width) / 2, y: (rows - 1 - depth) / 2 }
  Camera { scale, shown: Rect.sized(left, top, width, depth), margin }
}

fn Camera.put(self, edit frame: Frame, at: Point, text: Str, style: Style) {
  frame.put(at.x - @shown.left + @margin.x, at.y - @shown.top + @margin.y, text, style)
}

fn Camera.put_centered(self, edit frame: Frame, at: Point, text: Str, style: Style) {
  @put(edit frame, Point { ..at, x: at.x - text.char_count() / 2 }, text, style)
}

fn draw_floor(
  edit frame: Frame,
  camera: Camera,
  cells: Cells,
  highlighted: Size?,
  surface_of: fn(Size) -> (Str, Style)?,
) {
  for y in camera.shown.top..=camera.shown.bottom {
    for x in camera.shown.left..=camera.shown.right {
      at = Point { x, y }
      match cells.feature(at) {
        :wall(arms) => {
          style = if cells.touches_piece(at, highlighted) { aim_style } else { Style {} }
          camera.put(edit frame, at, "{walls[arms]}", style)
        }
        :fixture => camera.put(edit frame, at, "/", faint)
        :joint(arms) => {
          style = if cells.touches_piece(at, highlighted) { aim_style } else { faint }
          camera.put(edit frame, at, "{joints[arms]}", style)
        }
        :surface(index) => if surface_of(index) is some((glyph, style)) {
          camera.put(edit frame, at, glyph, style)
        }
        :blank => {}
      }
    }
  }
}

fn surface(rehearsal: Rehearsal, index: Size, marks: Marks) -> (Str, Style) {
  condition = rehearsal.condition(index)
  if marks.isolated.has(index) { return ("!", alarm_style) }
  if condition is not :bare or not marks.in_reach.has(index) { return texture(condition) }
  ("·", if marks.highlighted == index { aim_style } else { faint })
}

fn draw_door_labels(edit frame: Frame, camera: Camera, room: Room) {
  for number, door in room.doors() {
    at = to_cell(room.beyond(door).center(), camera.scale)
    camera.put_centered(edit frame, at, if number == 0 { "exit" } else { "WC" }, Style {
      color: :green,
    })
  }
}

fn draw_numbers(
  edit frame: Frame,
  camera: Camera,
  cells: Cells,
  job: Job,
  numbers: Map<Size, Int>,
) {
  for index, number in numbers {
    piece = job.pieces[index]
    label = "{number}"
    middle = to_cell(piece.middle(), camera.scale)
    centered = Point { ..middle, x: middle.x - label.size / 2 }
    places = cells.places_on(index, piece.bounds, label.size)
    if places.min_by(place => place.squared_distance_to(centered)) is some(place) {
      camera.put(edit frame, place, label, Style { bold: true })
    }
  }
}

// Draws the outline of a body's worth of floor around a picture, or a letter if that's all that
// fits.
fn draw_square(
  edit frame: Frame,
  camera: Camera,
  spot: Spot,
  picture: [Str],
  letter: Str,
  color: tui.Color,
) {
  style = Style { color, bold: true }
  square = to_cells(spot.body(), camera.scale)
  if square.width() >= 2 and square.depth() >= 2 {
    inside = square.width() - 1
    for y in square.top..=square.bottom {
      line = if y == square.top {
        "╭{"─".repeat(inside)}╮"
      } else if y == square.bottom {
        "╰{"─".repeat(inside)}╯"
      } else {
        "│{" ".repeat(inside)}│"
      }

      camera.put(edit frame, Point { x: square.left, y }, line, style)
    }
  }

  middle = square.center()
  if square.depth() <= picture.size { return camera.put(edit frame, middle, letter, style) }
  for row, line in picture {
    camera.put_centered(edit frame, Point { ..middle, y: middle.y - 1 + row }, line, style)
  }
}
