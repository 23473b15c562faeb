// Why `needed` is exactly the fewest turns that make a lattice hold: no turn takes more than one
// off it, and until it's nothing, some turn does take one off.
part of mending

spec fn is_in(lattice: Lattice, strip: Strip) -> Bool { 0 <= strip.position() < lattice.width }

spec fn cross(one: Strip, other: Strip) -> Bool { (one is :row(_)) != (other is :row(_)) }

// Each fact about lifting is also true of the lattice turned upside down: `is_up: false`.
spec fn rests_on(lattice: Lattice, is_up: Bool, upper: Strip, lower: Strip) -> Bool {
  if is_up { lattice.lies_on(upper, lower) } else { lattice.lies_on(lower, upper) }
}

spec fn is_bare(lattice: Lattice, is_up: Bool, strip: Strip) -> Bool {
  every other: Strip { not rests_on(lattice, is_up, other, strip) }
}

spec fn is_unwoven(lattice: Lattice, strip: Strip) -> Bool {
  is_bare(lattice, true, strip) or is_bare(lattice, false, strip)
}

spec fn strip_at(is_row: Bool, position: Int) -> Strip {
  if is_row { :row(position) } else { :upright(position) }
}

spec fn unwoven_among(lattice: Lattice, is_row: Bool) -> Int {
  range_list(0, lattice.width).count(i => is_unwoven(lattice, strip_at(is_row, i)))
}

spec fn needed(lattice: Lattice) -> Int {
  if holds(lattice) { return 0 }
  max(1, max(unwoven_among(lattice, true), unwoven_among(lattice, false)))
}

spec fn helps(lattice: Mendable, at: Int) -> Bool {
  0 <= at < lattice.passes.size and needed(lattice.turned_at(at)) < needed(lattice)
}

spec fn is_best_turn(lattice: Mendable, at: Int) -> Bool {
  helps(lattice, at) and every other in 0..lattice.passes.size {
    if helps(lattice, other) { other == at or ranks_before(lattice.width, at, other) }
  }
}

// In a whole lattice, one strip lies on another just where two cross, and only one way round.
spec fn is_tangled(lattice: Lattice) -> Bool {
  every one: Strip {
    every other: Strip {
      do_cross = is_in(lattice, one) and is_in(lattice, other) and cross(one, other)
      if do_cross {
        lattice.lies_on(one, other) != lattice.lies_on(other, one)
      } else {
        not lattice.lies_on(one, other)
      }
    }
  }
}

proof fn whole_is_tangled(lattice: Mendable) { claim is_tangled(lattice) }

// The two lattices differ just where these two strips cross.
spec fn is_turn(before: Lattice, after: Lattice, one: Strip, other: Strip) -> Bool {
  after.width == before.width
    and is_in(before, one)
    and is_in(before, other)
    and cross(one, other)
    and every upper: Strip {
      every lower: Strip {
        is_there = (upper == one and lower == other) or (upper == other and lower == one)
        (after.lies_on(upper, lower) != before.lies_on(upper, lower)) == is_there
      }
    }
}

proof fn turning_is_a_turn(lattice: Mendable, row: Int, column: Int) {
  require 0 <= row < lattice.width and 0 <= column < lattice.width
  claim 0 <= row * lattice.width + column < lattice.passes.size
  claim is_turn(
    lattice,
    lattice.turned_at(row * lattice.width + column),
    :row(row),
    :upright(column),
  )
}

// Picking up any strip of the group brings along no strip that's outside it.
spec fn is_closed(lattice: Lattice, is_up: Bool, group: Set<Strip>) -> Bool {
  (every strip in group { is_in(lattice, strip) }) and every lower in group {
    every upper: Strip {
      if rests_on(lattice, is_up, upper, lower) { group.has(upper) }
    }
  }
}

// Only the proofs call this. Unlike a Set's own methods, it's known never to run out of room.
fn strips_that(lattice: Lattice, passes: fn(Strip) -> Bool) -> Set<Strip> {
  claim every strip: Strip {
    result.has(strip) == (is_in(lattice, strip) and passes(strip))
  }

  var strips = lattice.strips()
  strips.retain(passes)
  strips
}

proof fn unwoven_is_loose(lattice: Mendable, strip: Strip) {
  require is_in(lattice, strip) and is_unwoven(lattice, strip)
  claim not holds(lattice)

  spec strips = lattice.strips()
  spec alone = strips_that(lattice, other => other == strip)
  spec rest = strips_that(lattice, other => other != strip)
  spec partner = strip_at(strip is :upright(_), 0)
  prove strips.has(strip) and strips.has(partner)
  if is_bare(lattice, true, strip) {
    prove lifting.can_lift_free(lattice, alone, strips)
  } else {
    prove rest.has(partner)
    prove lifting.can_lift_free(lattice, rest, strips)
  }
}

proof fn holding_leaves_none_unwoven(lattice: Mendable) {
  claim if holds(lattice) {
    unwoven_among(lattice, true) == 0 and unwoven_among(lattice, false) == 0
  }

  prove every strip: Strip {
    if is_in(lattice, strip) and is_unwoven(lattice, strip) { not holds(lattice) }
  } by {
    unwoven_is_loose(lattice, strip)
  }
}

// A turn can only weave or unweave its own two strips, and it does weave one that was unwoven.
proof fn turn_changes_one(
  before: Mendable,
  after: Mendable,
  is_row: Bool,
  position: Int,
  other: Strip,
) {
  require is_turn(before, after, strip_at(is_row, position), other)

  spec was_unwoven = is_unwoven(before, strip_at(is_row, position))
  claim if was_unwoven {
    unwoven_among(after, is_row) == unwoven_among(before, is_row) - 1
  } else {
    0 <= unwoven_among(after, is_row) - unwoven_among(before, is_row) <= 1
  }

  spec strip = strip_at(is_row, position)
  spec third = strip_at(not is_row, if other.position() == 0 { 1 } else { 0 })
  prove before.lies_on(strip, third) != before.lies_on(third, strip)
  prove if was_unwoven { not is_unwoven(after, strip) }
  prove every i in 0..before.width {
    i == position
      or is_unwoven(before, strip_at(is_row, i)) == is_unwoven(after, strip_at(is_row, i))
  }

  count_differs_at(
    range_list(0, before.width),
    position,
    i => is_unwoven(before, strip_at(is_row, i)),
    i => is_unwoven(after, strip_at(is_row, i)),
  )
}

proof fn turn_saves_one_at_most(lattice: Mendable, at: Size) {
  require at < lattice.passes.size
  claim needed(lattice) <= needed(lattice.turned_at(at)) + 1

  spec (row, column) = (at / lattice.width, at % lattice.width)
  spec after = lattice.turned_at(at)
  turn_changes_one(lattice, after, true, row, :upright(column))
  turn_changes_one(lattice, after, false, column, :row(row))
  holding_leaves_none_unwoven(after)
}

proof fn turn_moves_by_one(lattice: Mendable, other: Mendable, at: Size) {
  require other.width == lattice.width and at < lattice.passes.size

  spec after = lattice.turned_at(at)
  claim distance(after, other)
    == distance(lattice, other) + if differ_at(lattice, other, at) { -1 } else { 1 }

  count_differs_at(
    range_list(0, lattice.passes.size),
    at,
    i => differ_at(lattice, other, i),
    i => differ_at(after, other, i),
  )
}

proof fn no_fewer_will_do(lattice: Mendable, other: Mendable) {
  require other.width == lattice.width and holds(other)
  claim needed(lattice) <= distance(lattice, other)
  decreases distance(lattice, other)

  if range_list(0, lattice.passes.size).first_where(i => differ_at(lattice, other, i)) is some(at) {
    // This turn comes one nearer to `other`, and saves no more than one.
    turn_moves_by_one(lattice, other, at)
    turn_saves_one_at_most(lattice, at)
    no_fewer_will_do(lattice.turned_at(at), other)
  } else {
    prove every at in 0..lattice.passes.size { not differ_at(lattice, other, at) }
  }
}

// A strip is topmost if it comes along with whatever is picked up.
spec fn is_topmost(lattice: Lattice, is_up: Bool, strip: Strip) -> Bool {
  is_in(lattice, strip) and every group: Set<Strip> {
    if is_closed(lattice, is_up, group) and group.size > 0 { group.has(strip) }
  }
}

// No two rows are unwoven, and no two uprights.
spec fn has_no_unwoven_pair(lattice: Lattice) -> Bool {
  every one: Strip {
    every other: Strip {
      if is_in(lattice, one) and is_in(lattice, other) and one != other and not cross(one, other) {
        not (is_unwoven(lattice, one) and is_unwoven(lattice, other))
      }
    }
  }
}

proof fn closed_groups_meet(lattice: Mendable, is_up: Bool, one: Set<Strip>, other: Set<Strip>) {
  require has_no_unwoven_pair(lattice) and one.size > 0 and other.size > 0
  require is_closed(lattice, is_up, one) and is_closed(lattice, is_up, other)
  claim any strip in one { other.has(strip) }

  // If they didn't, no strip of one could cross a strip of the other, so both would be bare.
  whole_is_tangled(lattice)
  spec (first, second) = (one.keys()[0], other.keys()[0])
  prove one.has(first) and other.has(second)
  if every strip in one { not other.has(strip) } {
    prove every mine in one {
      every theirs in other { not cross(mine, theirs) }
    }

    prove is_bare(lattice, is_up, first)
    prove is_bare(lattice, is_up, second)
    prove is_unwoven(lattice, first) and is_unwoven(lattice, second)
  }
}

// The smallest closed group is inside every other.
proof fn some_strip_is_topmost(lattice: Mendable, is_up: Bool, group: Set<Strip>) {
  require has_no_unwoven_pair(lattice) and group.size > 0 and is_closed(lattice, is_up, group)
  claim any strip: Strip { is_topmost(lattice, is_up, strip) }
  decreases group.size

  spec first = group.keys()[0]
  prove every other: Set<Strip> {
    if is_closed(lattice, is_up, other) and other.size > 0 and not other.has(first) {
      any strip: Strip { is_topmost(lattice, is_up, strip) }
    }
  } by {
    closed_groups_meet(lattice, is_up, group, other)
    spec both = strips_that(lattice, strip => group.has(strip) and other.has(strip))
    lifting.part_is_smaller(both, group)
    some_strip_is_topmost(lattice, is_up, both)
  }
}

// A group that can lift free has every topmost strip, and no bottommost one.
proof fn free_group_parts_them(lattice: Mendable, group: Set<Strip>, top: Strip, bottom: Strip) {
  require lifting.can_lift_free(lattice, group, lattice.strips())
  require is_topmost(lattice, true, top) and is_topmost(lattice, false, bottom)
  claim group.has(top) and not group.has(bottom)

  whole_is_tangled(lattice)
  spec lifted = strips_that(lattice, strip => group.has(strip))
  spec left = strips_that(lattice, strip => not group.has(strip))
  prove is_closed(lattice, true, lifted) and lifted.size > 0
  prove is_closed(lattice, false, left) and left.size > 0
}

// Nothing outside the group lies on it, except perhaps `top` on `bottom`.
spec fn is_held_only_by(lattice: Lattice, group: Set<Strip>, top: Strip, bottom: Strip) -> Bool {
  every upper: Strip {
    every lower: Strip {
      if lattice.lies_on(upper, lower) and group.has(lower) {
        group.has(upper) or (upper == top and lower == bottom)
      }
    }
  }
}

proof fn one_crossing_never_holds_a_group(
  lattice: Mendable,
  top: Strip,
  bottom: Strip,
  free: Set<Strip>,
  other: Set<Strip>,
) {
  require is_topmost(lattice, true, top)
    and is_topmost(lattice, false, bottom)
    and cross(top, bottom)
  require is_held_only_by(lattice, free, top, bottom) and free.has(top) and not free.has(bottom)
  require other.has(bottom) and not other.has(top)
  claim not is_held_only_by(lattice, other, top, bottom)

  whole_is_tangled(lattice)
  if is_held_only_by(lattice, other, top, bottom) {
    // Each strip would be in just one of the two groups.
    spec both = strips_that(lattice, strip => free.has(strip) and other.has(strip))
    spec neither = strips_that(lattice, strip => not free.has(strip) and not other.has(strip))
    prove is_closed(lattice, true, both)
    prove is_closed(lattice, false, neither)
    prove both.size == 0 and neither.size == 0
    prove every strip: Strip {
      if is_in(lattice, strip) { free.has(strip) != other.has(strip) }
    }

    // And the groups would cross nowhere else, which two more strips are enough to rule out.
    spec beside_top = strip_at(top is :row(_), if top.position() == 0 { 1 } else { 0 })
    spec beside_bottom = strip_at(bottom is :row(_), if bottom.position() == 0 { 1 } else { 0 })
    prove lattice.lies_on(beside_top, bottom) != lattice.lies_on(bottom, beside_top)
    prove other.has(beside_top)
    prove lattice.lies_on(beside_bottom, top) != lattice.lies_on(top, beside_bottom)
    prove free.has(beside_bottom)
    prove not lattice.lies_on(beside_top, beside_bottom)
    prove not lattice.lies_on(beside_bottom, beside_top)
  }
}

// Suppose that `free` could lift free before the turn, and `other` can after it.
proof fn turn_leaves_no_group_free(
  before: Mendable,
  after: Mendable,
  top: Strip,
  bottom: Strip,
  free: Set<Strip>,
  other: Set<Strip>,
) {
  require is_topmost(before, true, top) and is_topmost(before, false, bottom)
  require is_turn(before, after, top, bottom)
  require lifting.can_lift_free(before, free, before.strips())
  claim not lifting.can_lift_free(after, other, after.strips())

  whole_is_tangled(before)
  spec strips = before.strips()
  prove every strip: Strip { strips.has(strip) == is_in(before, strip) }
  prove every strip: Strip { after.strips().has(strip) == is_in(before, strip) }
  free_group_parts_them(before, free, top, bottom)
  prove before.lies_on(top, bottom) and after.lies_on(bottom, top)
  if lifting.can_lift_free(after, other, after.strips()) {
    // Only the turned crossing can have been holding `other` down.
    if other.has(top) or not other.has(bottom) {
      prove lifting.can_lift_free(before, other, strips)
      free_group_parts_them(before, other, top, bottom)
    }

    prove other.has(bottom) and not other.has(top)
    prove is_held_only_by(before, free, top, bottom)
    prove is_held_only_by(before, other, top, bottom)
    one_crossing_never_holds_a_group(before, top, bottom, free, other)
  }
}

proof fn turning_top_and_bottom_helps(lattice: Mendable, top: Strip, bottom: Strip) {
  require not holds(lattice) and cross(top, bottom)
  require is_topmost(lattice, true, top) and is_topmost(lattice, false, bottom)
  claim any at in 0..lattice.passes.size { helps(lattice, at) }

  spec row = if top is :row(_) { top.position() } else { bottom.position() }
  spec column = if top is :row(_) { bottom.position() } else { top.position() }
  turning_is_a_turn(lattice, row, column)
  spec after = lattice.turned_at(row * lattice.width + column)
  prove every free: Set<Strip> {
    if lifting.can_lift_free(lattice, free, lattice.strips()) { holds(after) }
  } by {
    prove every other: Set<Strip> { not lifting.can_lift_free(after, other, after.strips()) } by {
      turn_leaves_no_group_free(lattice, after, top, bottom, free, other)
    }
  }
}

// If the two run the same way, one of them is woven with a strip that can stand in for it.
proof fn top_and_bottom_give_a_turn(lattice: Mendable, top: Strip, bottom: Strip) {
  require not holds(lattice) and has_no_unwoven_pair(lattice)
  require is_topmost(lattice, true, top) and is_topmost(lattice, false, bottom)
  claim any at in 0..lattice.passes.size { helps(lattice, at) }

  whole_is_tangled(lattice)
  if cross(top, bottom) {
    turning_top_and_bottom_helps(lattice, top, bottom)
  } else {
    prove every free: Set<Strip> {
      if lifting.can_lift_free(lattice, free, lattice.strips()) { top != bottom }
    } by {
      free_group_parts_them(lattice, free, top, bottom)
    }

    // They're two strips that run the same way, so one of them is woven.
    prove not (is_unwoven(lattice, top) and is_unwoven(lattice, bottom))
    prove every upper: Strip {
      if lattice.lies_on(upper, top) {
        any at in 0..lattice.passes.size { helps(lattice, at) }
      }
    } by {
      turning_top_and_bottom_helps(lattice, upper, bottom)
    }

    prove every lower: Strip {
      if lattice.lies_on(bottom, lower) {
        any at in 0..lattice.passes.size { helps(lattice, at) }
      }
    } by {
      turning_top_and_bottom_helps(lattice, top, lower)
    }
  }
}

proof fn pair_needs_two(lattice: Mendable, is_row: Bool, one: Int, other: Int) {
  require 0 <= one < lattice.width and 0 <= other < lattice.width and one != other
  require is_unwoven(lattice, strip_at(is_row, one))
    and is_unwoven(lattice, strip_at(is_row, other))
  claim unwoven_among(lattice, is_row) >= 2

  count_differs_at(
    range_list(0, lattice.width),
    one,
    i => is_unwoven(lattice, strip_at(is_row, i)),
    i => i != one and is_unwoven(lattice, strip_at(is_row, i)),
  )
  prove range_list(0, lattice.width)[other] == other
}

proof fn last_turn_helps(lattice: Mendable) {
  require needed(lattice) == 1
  claim any at in 0..lattice.passes.size { helps(lattice, at) }

  prove every one: Strip {
    every other: Strip {
      if is_in(lattice, one) and is_in(lattice, other) and one != other and not cross(one, other) {
        not (is_unwoven(lattice, one) and is_unwoven(lattice, other))
      }
    }
  } by {
    if is_unwoven(lattice, one) and is_unwoven(lattice, other) {
      pair_needs_two(lattice, one is :row(_), one.position(), other.position())
    }
  }

  some_strip_is_topmost(lattice, true, lattice.strips())
  some_strip_is_topmost(lattice, false, lattice.strips())
  prove every top: Strip {
    every bottom: Strip {
      if is_topmost(lattice, true, top) and is_topmost(lattice, false, bottom) {
        any at in 0..lattice.passes.size { helps(lattice, at) }
      }
    }
  } by {
    top_and_bottom_give_a_turn(lattice, top, bottom)
  }
}

// An unwoven row or upright, or the first if none is.
spec fn first_unwoven(lattice: Lattice, is_row: Bool) -> Int {
  claim 0 <= result < lattice.width
  claim is_unwoven(lattice, strip_at(is_row, result)) or unwoven_among(lattice, is_row) == 0

  range_list(0, lattice.width).first_where(i => is_unwoven(lattice, strip_at(is_row, i))) else 0
}

proof fn some_turn_helps(lattice: Mendable) {
  require needed(lattice) > 0
  claim any at in 0..lattice.passes.size { helps(lattice, at) }

  if needed(lattice) == 1 {
    last_turn_helps(lattice)
  } else {
    spec (row, column) = (first_unwoven(lattice, true), first_unwoven(lattice, false))
    turning_is_a_turn(lattice, row, column)
    spec after = lattice.turned_at(row * lattice.width + column)
    turn_changes_one(lattice, after, true, row, :upright(column))
    turn_changes_one(lattice, after, false, column, :row(row))
  }
}

proof fn leaving_alone_is_best(lattice: Mendable) {
  require holds(lattice)
  claim is_best_mend(lattice, lattice) and distance(lattice, lattice) == 0
}

// Any mend that's as small turns only crossings that help. So either it turns `at` too, and the
// rest decides, or `at` outranks all that it turns.
proof fn best_turn_wins_tie(lattice: Mendable, at: Size, ours: Mendable, other: Mendable) {
  require is_best_turn(lattice, at) and is_best_mend(lattice.turned_at(at), ours)
  require differ_at(lattice, ours, at) and distance(lattice, ours) == needed(lattice)
  require other.width == lattice.width and holds(other)
  require distance(lattice, other) == needed(lattice)
  claim wins_tie(lattice, ours, other)

  spec after = lattice.turned_at(at)
  if differ_at(lattice, other, at) {
    turn_moves_by_one(lattice, ours, at)
    prove wins_tie(after, ours, other)
  } else {
    prove every theirs in 0..lattice.passes.size {
      if differ_at(lattice, other, theirs) { ranks_before(lattice.width, at, theirs) }
    } by {
      no_fewer_will_do(lattice.turned_at(theirs), other)

      // The rest of the other mend would finish the job, with one turn fewer.
      prove helps(lattice, theirs)
    }
  }
}

proof fn best_turn_is_best(lattice: Mendable, at: Size, ours: Mendable) {
  require is_best_turn(lattice, at) and is_best_mend(lattice.turned_at(at), ours)
  require distance(lattice.turned_at(at), ours) == needed(lattice.turned_at(at))
  claim is_best_mend(lattice, ours) and distance(lattice, ours) == needed(lattice)

  turn_moves_by_one(lattice, ours, at)
  no_fewer_will_do(lattice, ours)
  prove every other: Mendable {
    if other.width == lattice.width and holds(other) {
      distance(lattice, ours) < distance(lattice, other)
        or (distance(lattice, ours) == distance(lattice, other) and wins_tie(lattice, ours, other))
    }
  } by {
    // No other mend is smaller, so only a tie is left to settle.
    no_fewer_will_do(lattice, other)
    if distance(lattice, other) == needed(lattice) { best_turn_wins_tie(lattice, at, ours, other) }
  }
}

// If turning twins saves a turn for each of them, then a smallest mend from there is one from here.
proof fn twins_lead_to_smallest(lattice: Mendable, at: Size, ours: Mendable) {
  require at < lattice.passes.size

  spec turned = mirror.turned_with_twin(lattice, at)
  spec twin = mirror.twin(lattice, at)

  require needed(turned) == needed(lattice) - if twin == at { 1 } else { 2 }
  require ours.width == lattice.width and holds(ours) and distance(turned, ours) == needed(turned)

  claim is_smallest_mend(lattice, ours) and distance(lattice, ours) == needed(lattice)

  turn_moves_by_one(lattice, ours, at)
  if twin != at { turn_moves_by_one(lattice.turned_at(at), ours, twin) }
  no_fewer_will_do(lattice, ours)
}
