// Turns a successful rehearsal into a page to work from: the lines to chalk, a numbered laying
// order, and the cuts.
import extra/tui { Frame }
import ./access { Warning }
import ./bathroom { Opening }
import ./chalk
import ./cuts
import ./floor_map
import ./job { Job }
import ./journal { Entry, Journal }
import ./rehearsal { Rehearsal }
import ./walking { Spot }
import ./wording

const page_width = 78
const numbers_per_line = 10

// Returns none unless every tile is down and she's outside.
pub fn write(journal: Journal) -> Text? {
  claim (result is not none)
    == (journal.rehearsal.covers.all(cover => cover is :tile(_)) and journal.rehearsal.is_outside())

  rehearsal = journal.rehearsal
  if not (rehearsal.covers.all(cover => cover is :tile(_)) and rehearsal.is_outside()) {
    return none
  }

  order = laying_order(journal)
  var numbers = Map<Size, Int>()
  for position, index in order { numbers[index] = position + 1 }

  openings = bathroom.openings(rehearsal.job, journal.entries)
  sections = [
    summary(rehearsal),
    numbered_map(rehearsal, numbers),
    "SETTING OUT\n{setting_out(rehearsal.job)}",
    "LAYING ORDER\n{steps(rehearsal.job, journal.entries, numbers, openings)}",
    "CUT PIECES\n{cut_list(rehearsal.job, order)}",
  ]

  sections.map(section => "{section.trim_end()}\n").join("\n")
}

fn laying_order(journal: Journal) -> List<Size> {
  claim every index, cover in journal.rehearsal.covers {
    result.count_of(index) == if cover is :tile(_) { 1 } else { 0 }
  }

  var order = List<Size>()
  for at, entry in journal.entries {
    invariant every index: Size {
      order.count_of(index) == journal.entries[..at].count(earlier => earlier.action == :lay(index))
    }

    if entry.action is :lay(index) { order.push(index) }
  }

  order
}

fn summary(rehearsal: Rehearsal) -> Text {
  setup = rehearsal.job.setup
  all_set = rehearsal.all_set_at() else panic("every floor has at least one tile")
  """
    LAYING PLAN
    A room of {setup.room.width} x {setup.room.depth} mm, in tiles of {setup.pattern.tile_width} x {setup.pattern.tile_depth}: {wording.tile_counts(rehearsal.job)}
    You're out after {wording.span(rehearsal.now)}. The last tile has set after {wording.span(all_set)}.
    Keep off each tile for {wording.span(setup.adhesive.setting_time)}, even if you work faster than this.
    Sizes are width x depth as seen from the door, and include one joint.
    Places are mm from the left wall, and then from the far wall.
    """
}

fn numbered_map(rehearsal: Rehearsal, numbers: Map<Size, Int>) -> Text {
  var frame = Frame.new((page_width, floor_map.rows_needed(rehearsal.job, page_width)))
  floor_map.draw_plan(edit frame, rehearsal, numbers)
  frame.text()
}

fn setting_out(job: Job) -> Text {
  var page = "{wording.first_tile(job.setup.pattern)}\n"
  for row in chalk.rows(job) {
    joint = row.first_joint.map(x => "first joint at {x}") else "no joint"
    page.add("Row {row.number}: near edge at {row.near_edge}, {joint}.\n")
  }

  page
}

// The tiles in order, and between them whatever else that order depends on.
fn steps(
  job: Job,
  entries: [Entry],
  numbers: Map<Size, Int>,
  openings: Map<Size, Opening>,
) -> Text {
  var page = step_line("No.", "Laid at", "Row", "Far left corner", "Kneel at", "Piece")

  // Only adhesive or a tile can cut anything off. Adhesive is mentioned if it does, and then so is
  // scraping it up.
  var mentioned = Set<Size>()
  for position, entry in entries {
    opening = openings.get(position)
    match entry.action {
      :spread(index) => if not entry.warnings.is_empty() {
        mentioned.add(index)
        page.add(loss_notes("Spreading for no. {numbers[index]}", entry.warnings, opening))
      }
      :scrape(index) => if mentioned.swap_remove(index) {
        page.add(note("Scrape up the adhesive for no. {numbers[index]}."))
      }
      :lay(index) => {
        if not entry.warnings.is_empty() {
          page.add(loss_notes("Laying no. {numbers[index]}", entry.warnings, opening))
        }

        piece = job.pieces[index]
        page.add(
          step_line(
            "{numbers[index]}",
            wording.clock(entry.ended),
            "{piece.row}",
            wording.corner(piece),
            place(job, entry.at),
            wording.piece_kind(job, index),
          )
        )
      }
      :fetch => page.add(note("Fetch tiles and adhesive."))
      :bring_supplies => page.add(note("Move the supplies to {place(job, entry.at)}."))
      :wait | :wait_until_set => {
        waits_more =
          entries.get(position + 1) is some(next) and next.action is :wait | :wait_until_set
        if not waits_more { page.add(note("Wait until {wording.clock(entry.ended)}.")) }
      }
      :step(_) | :leave => {}
    }
  }

  page
}

fn step_line(number: Str, time: Str, row: Str, corner: Str, kneeling: Str, piece: Str) -> Text {
  "{number.pad_start(4)} {time.pad_start(9)} {row.pad_start(4)}  {corner.pad_end(16)} {kneeling.pad_end(13)} {piece}\n"
}

fn note(text: Str) -> Text { "{" ".repeat(7)}{text}\n" }

fn loss_notes(cause: Str, warnings: [Warning], opening: Opening?) -> Text {
  note("{cause} cuts off {wording.losses(warnings)}.") + (opening.map(bathroom_notes) else "")
}

fn bathroom_notes(opening: Opening) -> Text {
  opens = note("The bathroom opens again at {wording.clock(opening.from)}.")
  until = opening.until else return opens
  when: Text = if until == opening.from {
    "once, unless you pause here"
  } else {
    wording.clock(until)
  }

  opens + note("It's cut off again at {when}.")
}

fn place(job: Job, spot: Spot) -> Text {
  room = job.setup.room
  middle = spot.center()
  if room.area().has(middle) { return "{middle.x}, {middle.y}" }
  if room.passage(room.exit).encloses(spot.body()) { "the exit" } else { "the bathroom" }
}

fn cut_list(job: Job, order: [Size]) -> Text {
  numbers_by_shape = cuts.by_shape(order.map(index => job.pieces[index]), job.setup.pattern)
  if numbers_by_shape.is_empty() { return "None." }

  var page = cut_line("Count", "Size", "Numbers")
  for shape, numbers in numbers_by_shape {
    var count = "{numbers.size}", size = "{shape.width} x {shape.depth}"
    for some_numbers in numbers.chunks(numbers_per_line) {
      listed = some_numbers.map(number => "{number}").join(", ")
      page.add(cut_line(replace(edit count, ""), replace(edit size, ""), listed))
    }

    for notch in shape.notches {
      page.add(
        note(
          "Cut out {notch.width()} x {notch.depth()}, at {notch.left} from its left edge and {notch.top} from its far edge."
        )
      )
    }
  }

  page
}

fn cut_line(count: Str, size: Str, numbers: Str) -> Text {
  "{count.pad_start(5)}  {size.pad_end(12)} {numbers}\n"
}
