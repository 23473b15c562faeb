import ./controls { Controls }
import ./game
import ./menu { Menu }
import ./results { Results }
import ./sound { SoundSwitch }
import ./stage { Stage }

// Space works the button wherever the focus is. From the loom to the oven it does nothing else, and
// a press that lasts beyond that mustn't click the button that has just been given the focus.
fn key_down(event: KeyEvent) {
  if event.key == "Escape" { game.pause() }
  if event.key != " " { return }
  if event.repeat or game.phase is not (:choosing | :served) { event.prevent_default() }
  if not event.repeat { game.press(:key(event.key), event.time_stamp) }
}

fn key_up(event: KeyEvent) {
  if game.is_held_by(:key(event.key)) { event.prevent_default() }
  game.release(:key(event.key), event.time_stamp)
}

view Page() {
  <main
    class="kitchen light"
    class.choosing={game.phase == :choosing}
    on.keydown={key_down(event)}
    on.keyup={key_up(event)}
  >
    <Stage/>
    <section class="sheet">
      <header><h1>"Over " <em>"and"</em> " Under Pie"</h1><SoundSwitch/></header>
      if game.is_at_loom {
        <Controls/>
      } else if game.bake is some(bake) {
        <Results bake={bake}/>
      } else {
        <Menu/>
      }
    </section>
  </main>
}
