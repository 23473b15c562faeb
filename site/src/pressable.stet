import ./game

// An area that works as the button while there's weaving to do.
pub view Pressable(children: view(), ...div) {
  <div
    ...
    class.pressable={game.is_at_loom}
    on.pointerdown={if event.button == 0 { game.press(:pointer(event.id), event.time_stamp) }}
    // With a handler for moves, the release is heard even if the pointer has slid off.
    on.pointermove={}
    on.pointerup={game.release(:pointer(event.id), event.time_stamp)}
    on.pointercancel={game.release(:pointer(event.id), event.time_stamp)}
    // A phone would take a long press as a wish for its menu.
    on.contextmenu={if game.is_at_loom { event.prevent_default() }}
  >
    children()
  </div>
}
