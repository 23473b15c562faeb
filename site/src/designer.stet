// The state of the board, and all that a baker can do there.
import ./draft { Draft, checker }
import ./game
import ./lattice { BoardSize, Drawing }

const opening = checker(7)

pub var draft = Draft(opening)

pub live dropped = @draft.dropped()

pub fn open_new(lattice: Drawing = opening) {
  @draft = Draft(lattice)
  game.go_to_board()
}

pub fn turn(at: Size) { @draft.turn(at) }

pub fn resize(size: BoardSize) { @draft.resize(size) }

pub fn make_it_hold() { @draft.make_it_hold() }

pub fn undo() { @draft.undo() }

pub fn leave() { game.choose(game.recipe) }
