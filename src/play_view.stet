// The rehearsal's screen and its keys.
import extra/term_ui as ui
import extra/tui { Key, Style }
import ./floor_map { Marks, Zoom, aim_style, alarm_style }
import ./journal { Journal, Risk }
import ./play { Play }
import ./rehearsal { Action, Condition, Rehearsal }
import ./walking { Direction }
import ./wording

table keys_for(direction: Direction) -> (Key, Char) {
  :left  => (:left, 'a')
  :right => (:right, 'd')
  :up    => (:up, 'w')
  :down  => (:down, 's')
}

const action_keys: [(Char, Action); 5] = [
  ('f', :fetch),
  ('m', :bring_supplies),
  ('e', :leave),
  ('z', :wait),
  ('Z', :wait_until_set),
]

const key_guide = [
  ("arrows", "Shuffle 100 mm on your knees"),
  ("w a s d, Tab", "Aim at another piece in reach"),
  ("Space", "Spread adhesive there, and then lay its tile"),
  ("x", "Scrape its adhesive up"),
  ("f", "Fetch tiles and adhesive, and come back"),
  ("m", "Move all of your supplies to where you are"),
  ("e", "Go out by the door"),
  ("z, Z", "Wait five minutes, or until every tile has set"),
  ("u", "Undo"),
  ("v", "See the whole room, or zoom in again"),
  ("r", "Change the room, or start again"),
]

pub fn show(edit play: Play, zoom: Zoom) {
  ui.row(height: :fill, gap: 1, () => {
    ui.canvas((edit frame) => floor_map.draw(edit frame, play.journal.rehearsal, marks(play), zoom))
    ui.column(width: :fixed(24), () => status(play))
  })

  ui.column(height: :fixed(3), () => {
    if play.risk is some(risk) { question(risk) } else { reminders(play) }
  })

  if play.risk is none {
    handle_keys(edit play)
  } else {
    // No key that she might be holding down or typing ahead can say yes.
    if ui.is_pressed(:char('y')) { play.accept_risk() }
    if ui.is_pressed(:char('n')) or ui.is_pressed(:escape) { play.decline_risk() }
  }
}

fn handle_keys(edit play: Play) {
  for direction in Direction.all {
    (arrow, letter) = keys_for(direction)
    if ui.is_pressed(arrow) { play.request(:step(direction)) }
    if ui.is_pressed(:char(letter)) { play.aim_toward(direction) }
  }

  for (letter, action) in action_keys {
    if ui.is_pressed(:char(letter)) { play.request(action) }
  }

  if ui.is_pressed(:tab) { play.aim_at_next() }
  if ui.is_pressed(:char(' ')) { play.work() }
  if ui.is_pressed(:char('x')) { play.scrape() }
  if ui.is_pressed(:char('u')) { play.undo() }
}

fn marks(play: Play) -> Marks {
  Marks {
    highlighted: play.aim,
    in_reach: Set.of(play.in_reach),
    isolated: if play.risk is some(risk) { risk.isolated } else { play.journal.access.isolated },
  }
}

fn question(risk: Risk) {
  ui.text(wording.warning(risk.action, risk.warnings), style: Style {
    ..alarm_style,
    reverse: true,
  })

  ui.label("n don't   y do it anyway", style: Style { bold: true })
}

fn reminders(play: Play) {
  ui.label(
    if play.notice.is_empty() { advice(play.journal.rehearsal) } else { play.notice },
    style: aim_style,
  )
  task = match play.next_task() {
    some(:lay(_)) => "lay"
    some(:scrape(_)) => "scrape"
    else => "spread"
  }

  faint = Style { dim: true }
  ui.label("arrows move   wasd aim   Space {task}   f fetch   m move supplies here", style: faint)
  ui.label("e go out   z wait   u undo   r room   ? help   q quit", style: faint)
}

fn advice(rehearsal: Rehearsal) -> Str {
  if rehearsal.now == 0 {
    return "Fetch some tiles with f, and then go in and start at the far side."
  }

  if rehearsal.laid_count() == rehearsal.covers.size { return "That's every tile. Go out with e." }
  ""
}

fn status(play: Play) {
  rehearsal = play.journal.rehearsal
  status_line("Time", wording.clock(rehearsal.now))
  status_line("Laid", "{rehearsal.laid_count()} of {rehearsal.covers.size}")
  status_line("Carrying", rehearsal.tiles_in_hand.with_noun("tile", "tiles"))
  status_line("Adhesive", "for {rehearsal.adhesive_in_hand}")
  ui.label("")
  access_status(play.journal)
  ui.label("")
  if play.aim is some(index) {
    ui.label("◆ {wording.piece_kind(rehearsal.job, index)}", style: aim_style)
    ui.label("  {adhesive_status(rehearsal, index)}")
  }

  ui.spacer()
  for (condition, name) in [
    (Condition.wet, "wet adhesive"),
    (:dried, "dried adhesive"),
    (:fresh, "fresh tile"),
    (:set, "set tile"),
  ] {
    (glyph, style) = floor_map.texture(condition)
    legend_line(glyph, style, name)
  }

  legend_line("·", Style { dim: true }, "in reach")
  legend_line("!", alarm_style, "cut off")
}

fn access_status(journal: Journal) {
  access = journal.access
  way_status("Exit", access.has_exit)
  way_status("Supplies", access.has_supplies)
  if journal.rehearsal.job.setup.room.bathroom is not none {
    way_status("Bathroom", access.has_bathroom)
  }

  way_status("Floor", access.isolated.is_empty(), "{access.isolated.size} CUT OFF")
}

fn way_status(name: Str, is_open: Bool, otherwise: Str = "CUT OFF") {
  if is_open {
    status_line(name, "open", Style { color: :green })
  } else {
    status_line(name, otherwise, alarm_style)
  }
}

fn adhesive_status(rehearsal: Rehearsal, index: Size) -> Text {
  :adhesive(spread) = rehearsal.covers[index] else return "bare"
  left = spread + rehearsal.job.setup.adhesive.open_time - rehearsal.now
  if left < 0 { "dried" } else { "wet for {wording.span(left)}" }
}

fn status_line(name: Str, value: Str, style: Style = Style {}) {
  ui.row(() => {
    ui.label(name, width: :fixed(10))
    ui.label(value, style: style)
  })
}

fn legend_line(glyph: Str, style: Style, name: Str) {
  ui.row(gap: 1, () => {
    ui.label(glyph.repeat(2), style: style)
    ui.label(name, style: Style { dim: true })
  })
}

pub fn help() {
  ui.text(
    "Tile the whole floor and end up outside, without kneeling on adhesive or a fresh tile. The clock only runs when you do something."
  )
  ui.label("")
  for (keys, meaning) in key_guide { ui.label("{keys.pad_end(14)}{meaning}") }
}
