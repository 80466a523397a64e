// What she can still get to, and what an action would cut off.
import ./rehearsal { Action, Rehearsal }
import ./walking { Spot, is_connected }

pub data Access {
  has_exit: Bool,
  has_supplies: Bool,
  has_bathroom: Bool,   // for anyone who comes in by the door. It's true if there's no bathroom.
  isolated: Set<Size>,  // the untiled pieces that she can't get within reach of
}

pub type Warning = exit | supplies | bathroom | floor(Size)  // with the number of pieces

pub spec fn has_way_out(rehearsal: Rehearsal) -> Bool {
  rehearsal.can_get_to(rehearsal.job.setup.room.outside())
}

pub spec fn has_way_to_supplies(rehearsal: Rehearsal) -> Bool {
  rehearsal.can_get_to(rehearsal.supplies)
}

pub spec fn has_way_to_bathroom(rehearsal: Rehearsal) -> Bool {
  room = rehearsal.job.setup.room
  door = room.bathroom else return true
  is_connected(rehearsal.open_spots(), room.outside(), room.beyond(door))
}

// Whether a piece still needs work, and there's nowhere that she can get to and work on it from.
pub spec fn is_isolated(rehearsal: Rehearsal, index: Size) -> Bool {
  index < rehearsal.covers.size and rehearsal.covers[index] is not :tile(_) and not any spot: Spot {
    rehearsal.can_get_to(spot) and rehearsal.job.can_work_from(spot, rehearsal.job.pieces[index])
  }
}

pub spec fn describes(access: Access, rehearsal: Rehearsal) -> Bool {
  access.has_exit == has_way_out(rehearsal)
    and access.has_supplies == has_way_to_supplies(rehearsal)
    and access.has_bathroom == has_way_to_bathroom(rehearsal)
    and every index: Size { access.isolated.has(index) == is_isolated(rehearsal, index) }
}

pub spec fn cuts_nothing_off(before: Rehearsal, after: Rehearsal) -> Bool {
  (has_way_out(after) or not has_way_out(before))
    and (has_way_to_supplies(after) or not has_way_to_supplies(before))
    and (has_way_to_bathroom(after) or not has_way_to_bathroom(before))
    and every index: Size { is_isolated(before, index) or not is_isolated(after, index) }
}

// Whether these name all that the action cuts off, and nothing else. How many pieces is left out.
pub spec fn are_warnings_for(
  warnings: [Warning],
  before: Rehearsal,
  action: Action,
  after: Rehearsal,
) -> Bool {
  opaque

  warnings.has(:exit)
      == (not has_way_out(after) and (has_way_out(before) or action is :spread(_) | :lay(_)))
    and warnings.has(:supplies) == (has_way_to_supplies(before) and not has_way_to_supplies(after))
    and warnings.has(:bathroom) == (has_way_to_bathroom(before) and not has_way_to_bathroom(after))
    and warnings.any(warning => warning is :floor(_))
      == any index: Size { is_isolated(after, index) and not is_isolated(before, index) }
}

pub fn survey(rehearsal: Rehearsal) -> Access {
  claim describes(result, rehearsal)

  room = rehearsal.job.setup.room
  open = rehearsal.open_spots()
  within_walk = walking.distances(open, rehearsal.at)
  has_bathroom = match room.bathroom {
    some(door) => walking.distances(open, room.outside()).has(room.beyond(door))
    none => true
  }

  var isolated = Set<Size>()
  for index, piece in rehearsal.job.pieces {
    invariant every other: Size {
      isolated.has(other) == (other < index and is_isolated(rehearsal, other))
    }

    if rehearsal.covers[index] is :tile(_) { continue }
    if not rehearsal.job.can_work_from_any(within_walk, piece) { isolated.add(index) }
  }

  Access {
    has_exit: within_walk.has(room.outside()),
    has_supplies: within_walk.has(rehearsal.supplies),
    has_bathroom,
    isolated,
  }
}

// Each loss is reported when it happens, and not again. The exit is the exception: adhesive can be
// scraped up and older tiles set sooner, so each further spread or tile may keep her in for longer.
pub fn warnings(before: Access, action: Action, after: Access) -> List<Warning> {
  claim name_each_loss(result, before, action, after)

  var found = List<Warning>()
  if not after.has_exit and (before.has_exit or action is :spread(_) | :lay(_)) {
    found.push(:exit)
  }

  lost_pieces = after.isolated.difference(before.isolated).size
  if lost_pieces > 0 { found.push(:floor(lost_pieces)) }
  if before.has_supplies and not after.has_supplies { found.push(:supplies) }
  if before.has_bathroom and not after.has_bathroom { found.push(:bathroom) }
  found
}

pub spec fn name_each_loss(
  warnings: [Warning],
  before: Access,
  action: Action,
  after: Access,
) -> Bool {
  warnings.has(:exit)
      == (not after.has_exit and (before.has_exit or action is :spread(_) | :lay(_)))
    and warnings.has(:supplies) == (before.has_supplies and not after.has_supplies)
    and warnings.has(:bathroom) == (before.has_bathroom and not after.has_bathroom)
    and warnings.any(warning => warning is :floor(_))
      == any index in after.isolated { not before.isolated.has(index) }
}

// What holds for the surveys of two floors holds for the floors themselves.
pub proof fn surveys_suffice(
  warnings: [Warning],
  had: Access,
  has: Access,
  before: Rehearsal,
  action: Action,
  after: Rehearsal,
) {
  require describes(had, before), describes(has, after), name_each_loss(warnings, had, action, has)
  claim are_warnings_for(warnings, before, action, after)
}
