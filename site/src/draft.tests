import ./charts { drawing_of, loose_heart }

test "Undo goes back to the opening after thousands of changes" {
  var draft = Draft(checker(5))
  for i in 0..3001 { draft.turn(i % 25) }
  for _ in 0..3001 {
    expect draft.can_undo()
    draft.undo()
  }

  expect draft.sketch.lattice == checker(5) and not draft.can_undo()
}

test "choosing the size that's already there isn't a change" {
  var draft = Draft(checker(7).turned_at(3))
  draft.resize(7)
  expect draft.sketch.lattice == checker(7).turned_at(3) and not draft.can_undo()
}

type Step = turn(u8) | resize(BoardSize) | switch_mirror | make_it_hold | undo

test "whatever is done, twins agree while Mirror is on, and Undo takes back just one change" (
  steps: List<Step>,
) {
  set_time_limit(120s)
  opening = drawing_of(each(loose_heart, "oooooo .o.o.o o.o.o. .o.o.o o.o.o. .o.o.o"))
  var draft = Draft(opening), earlier = List<Sketch>()
  for step in steps {
    before = copy draft.sketch
    match step {
      :turn(at) => draft.turn(at % before.lattice.passes.size)
      :resize(size) => draft.resize(size)
      :switch_mirror => draft.switch_mirror()
      :make_it_hold => draft.make_it_hold()
      :undo => draft.undo()
    }

    if step == :undo {
      expect draft.sketch == (earlier.pop() else before)
    } else if draft.sketch != before {
      earlier.push(before)
    }

    expect draft.can_undo() == (earlier.size > 0)
    rows = draft.sketch.lattice.passes.chunks(draft.sketch.lattice.width)
    expect not draft.sketch.is_mirrored or rows.all(row => row == row.reversed())
  }
}
