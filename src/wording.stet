// How times, pieces, refusals and warnings are put to her.
import ./access { Warning }
import ./job { Job }
import ./journal { Obstacle, Question }
import ./layout { Pattern, Piece }
import ./rehearsal { Action, Condition, Refusal, Rehearsal }

// A length of time, such as "2h 5m 30s".
pub fn span(seconds: Int) -> Text {
  amounts = [(seconds / 3600, "h"), (seconds / 60 % 60, "m"), (seconds % 60, "s")]
  parts = amounts.filter(((amount, _)) => amount > 0).map(((amount, unit)) => "{amount}{unit}")
  if parts.is_empty() { "0s" } else { parts.join(" ") }
}

// The time since she started, such as "2:05:30".
pub fn clock(seconds: Int) -> Text {
  "{seconds / 3600}:{(seconds / 60 % 60).zero_pad(2)}:{(seconds % 60).zero_pad(2)}"
}

pub fn tile_counts(job: Job) -> Text {
  cut = job.pieces.count(piece => not piece.is_whole(job.setup.pattern))
  "{job.pieces.size - cut} whole and {cut} cut."
}

pub fn first_tile(pattern: Pattern) -> Text {
  (width, depth) = pattern.first_tile()
  "The first tile is {width} x {depth}."
}

// A piece is named by its far left corner.
pub fn corner(piece: Piece) -> Text { "{piece.bounds.left}, {piece.bounds.top}" }

pub fn piece_kind(job: Job, index: Size) -> Text {
  piece = job.pieces[index]
  if piece.is_whole(job.setup.pattern) { return "whole tile" }
  size = "{piece.bounds.width()} x {piece.bounds.depth()}"
  if piece.is_notched() { "notched {size}" } else { "cut {size}" }
}

pub fn refusal(reason: Refusal, rehearsal: Rehearsal) -> Text {
  match reason {
    :no_room => "There's no room for you there."
    :in_the_way(index) => match rehearsal.covers[index] {
      :tile(laid) => {
        left = laid + rehearsal.job.setup.adhesive.setting_time - rehearsal.now
        "That tile can't be walked on for another {span(left)}."
      }
      :bare | :adhesive(_) => "There's adhesive there. Lay its tile, or scrape it up with x."
    }
    :out_of_reach => "That's out of reach."
    :kneeling_on_it => "You're kneeling on it."
    :under_supplies => "Your supplies are on it. Kneel somewhere else, and move them there with m."
    :wrong_condition(condition) => wrong_condition(condition)
    :would_dry => "The adhesive would dry before the tile was down. Scrape it up with x."
    :no_adhesive => "Your bucket is empty. Fetch more with f."
    :no_tiles => "You have no tiles. Fetch more with f."
    :hands_full => "You can't carry any more."
    :supplies_cut_off => "You can't get to your supplies. Undo with u, or wait with Z."
    :supplies_already_here => "Your supplies are already here."
    :exit_cut_off => "You can't get out. Undo with u, or wait with Z."
    :already_outside => "You're already outside."
    :nothing_setting => "No tile is waiting to set."
  }
}

table wrong_condition(condition: Condition) -> Str {
  :bare          => "There's no adhesive there."
  :wet           => "There's already adhesive there."
  :dried         => "The adhesive has dried. Scrape it up with x."
  :fresh or :set => "That's already tiled."
}

pub fn loss(warning: Warning) -> Text {
  match warning {
    :exit => "the exit"
    :floor(count) => "{count.with_noun("piece", "pieces")} of bare floor"
    :supplies => "your supplies"
    :bathroom => "the bathroom"
  }
}

// Such as "the exit, your supplies and the bathroom".
pub fn losses(warnings: [Warning]) -> Text {
  var names = warnings.map(loss)
  last = names.pop() else return "nothing"
  if names.is_empty() { last } else { "{names.join(", ")} and {last}" }
}

pub fn warning(action: Action, warnings: [Warning]) -> Text {
  doing = match action {
    :spread(_) => "Spreading here"
    :lay(_) => "Laying this tile"
    else => "This"
  }

  "{doing} would cut off {losses(warnings)}."
}

// Two lines, on where other times would stop her and why.
pub fn obstacle(found: Obstacle, job: Job) -> Text {
  why: Text = match (found.action, found.reason) {
    (:lay(index), :would_dry | :wrong_condition(:dried)) =>
      "The adhesive at {corner(job.pieces[index])} would dry before its tile was down."
    (_, :in_the_way(index)) =>
      "You'd step on the tile at {corner(job.pieces[index])} before it had set."
    (_, :supplies_cut_off) => "A tile that hadn't set would keep you from your supplies."
    (_, :exit_cut_off) => "A tile that hadn't set would keep you from going out."
    else => panic("no other refusal depends on the times")
  }

  "These times don't work for what you did, with {progress(found.laid)}.\n{why}"
}

pub fn question(asked: Question, job: Job) -> Text {
  doing: Text = match asked.action {
    :spread(index) => "spreading at {corner(job.pieces[index])}"
    :lay(index) => "laying the tile at {corner(job.pieces[index])}"
    else => panic("only adhesive or a tile can cut anything off")
  }

  "With {progress(asked.laid)}, {doing} would cut off {losses(asked.warnings)}."
}

fn progress(laid: Size) -> Text { "{laid.with_noun("tile", "tiles")} laid" }

expect span(0) == "0s" and span(90) == "1m 30s" and span(86_401) == "24h 1s"
expect clock(3725) == "1:02:05"
expect losses([:exit, :floor(1), :bathroom]) == "the exit, 1 piece of bare floor and the bathroom"
