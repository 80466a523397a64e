// What the form says about the job as she has typed it, in one or two lines, and the piece that
// those name.
import ./form { Reading }
import ./job { Flaw, Job, Unreached }
import ./room { narrowest_gap }
import ./wording

const gap_rule = "A gap of {narrowest_gap} mm, measured parallel to a wall, is enough."

pub fn text(reading: Reading) -> Text {
  match reading {
    :job(job) => acceptance(job)
    :unreadable(:first_tile) => "First tile: whole, best, or a size no larger than the tile."
    :unreadable(field) => "{field.label}: out of range, or not written like {field.sample}"
    :flawed(flaw) => refusal(flaw)
  }
}

// A position in the job's list of pieces.
pub fn named_piece(reading: Reading) -> Size? {
  match reading {
    :job(job) => job.narrowest_cut?.index
    :flawed(:floor_out_of_reach(unreached)) => unreached.index
    :flawed(_) | :unreadable(_) => none
  }
}

fn acceptance(job: Job) -> Text {
  (counts, first_tile) = (wording.tile_counts(job), wording.first_tile(job.setup.pattern))
  narrowest = job.narrowest_cut else return "{counts}\n{first_tile}"
  """
    {counts} The narrowest cut piece is {narrowest.length} mm.
    {first_tile} The narrowest piece is at {wording.corner(job.pieces[narrowest.index])}.
    """
}

pub fn refusal(flaw: Flaw) -> Text {
  match flaw {
    :exit_past_corner => "The door runs past the end of its wall."
    :bathroom_past_corner => "The bathroom door runs past the end of its wall."
    :doors_overlap => "The two doors overlap."
    :fixture_outside => "A fixture sticks out of the room."
    :exit_blocked => "The fixtures leave no way in.\n{gap_rule}"
    :bathroom_blocked => "The fixtures leave no way to the bathroom.\n{gap_rule}"
    :floor_out_of_reach(unreached) => out_of_reach(unreached)
    :dries_too_soon => "The adhesive would dry before a tile could be cut and laid."
  }
}

fn out_of_reach(unreached: Unreached) -> Text {
  Unreached { job, index, is_cut_off } = unreached
  why: Text = if is_cut_off {
    "Some floor is cut off. {gap_rule}"
  } else {
    "Some of the floor is out of reach from anywhere that you can kneel."
  }

  first_tile = wording.first_tile(job.setup.pattern)
  "{why}\n{first_tile} The piece at {wording.corner(job.pieces[index])} is out of reach."
}
