test "Undo goes back to the opening after thousands of changes" {
  var draft = Draft(checker(5))
  for i in 0..3001 { draft.turn(i % 25) }
  for _ in 0..3001 {
    expect draft.can_undo()
    draft.undo()
  }

  expect draft.lattice == checker(5) and not draft.can_undo()
}

test "choosing the size that's already there isn't a change" {
  var draft = Draft(checker(7).turned_at(3))
  draft.resize(7)
  expect draft.lattice == checker(7).turned_at(3) and not draft.can_undo()
}
