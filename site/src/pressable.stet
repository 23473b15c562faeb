import ./game
import ./weaver { Holder }

// A pen counts as the mouse, since it sends the mouse's events too.
fn holder_of(event: PointerEvent) -> Holder {
  if event.touch { :finger(event.id) } else { :mouse }
}

// An area that works as the button while there's weaving to do.
pub view Pressable(children: view(), ...div) {
  <div
    ...
    class.pressable={game.is_at_loom}
    on.pointerdown={
      // This stops the browser from sending a tap again, as if from the mouse.
      if event.touch { event.prevent_default() }
      if event.button == 0 { game.press(holder_of(event), event.time_stamp) }
    }
    // With a handler for moves, the release is heard even if the pointer has slid off.
    on.pointermove={}
    on.pointerup={game.release(holder_of(event), event.time_stamp)}
    on.pointercancel={game.release(holder_of(event), event.time_stamp)}
    // While another of the mouse's buttons is down, its main one sends no pointerdown.
    on.mousedown={if event.button == 0 { game.press(:mouse, event.time_stamp) }}
    // A phone would take a long press as a wish for its menu.
    on.contextmenu={if game.is_at_loom { event.prevent_default() }}
  >
    children()
  </div>
}
