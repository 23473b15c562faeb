import widgets/dialog

import ./board { Board }
import ./board_tools { BoardTools }
import ./controls { Controls }
import ./designs
import ./game
import ./menu { Menu }
import ./more_below { MoreBelow }
import ./results { Results }
import ./sound { SoundSwitch }
import ./stage { Stage }

// No design is deleted unless the baker has said yes.
claim before designs.delete(_) { dialog.confirm returned true }

// Space works the button wherever the focus is. From the loom to the oven it does nothing else, and
// a press that lasts beyond that mustn't click the button that has just been given the focus.
fn key_down(event: KeyEvent) {
  if event.key == "Escape" { game.pause() }
  if event.key != " " or event.in_text_field { return }
  if event.repeat or game.phase is not (:choosing | :designing | :served) {
    event.prevent_default()
  }

  if not event.repeat { game.press(:key(event.code), event.time_stamp) }
}

fn key_up(event: KeyEvent) {
  if game.is_held_by(:key(event.code)) { event.prevent_default() }
  game.release(:key(event.code), event.time_stamp)
}

view Page() {
  <main
    class="kitchen light"
    class.choosing={game.phase == :choosing}
    on.keydown={key_down(event)}
    on.keyup={key_up(event)}
    // While another of the mouse's buttons is down, its main one sends no pointerup.
    on.mouseup={if event.button == 0 { game.release(:mouse, event.time_stamp) }}
  >
    if game.phase == :designing { <Board/> } else { <Stage/> }
    // Each branch has a sheet of its own, so that each opens at its top.
    if game.is_at_loom {
      <Sheet><Controls/></Sheet>
    } else if game.phase == :designing {
      <Sheet><BoardTools/></Sheet>
    } else if game.bake is some(bake) {
      <Sheet><Results bake={bake}/></Sheet>
    } else {
      <Sheet><Menu/></Sheet>
    }
    <dialog.ConfirmDialog/>
  </main>
}

view Sheet(children: view()) {
  <section class="sheet">
    <header><h1>"Over " <em>"and"</em> " Under Pie"</h1><SoundSwitch/></header>
    children()
    <MoreBelow end_id="end-of-sheet"/>
  </section>
}
