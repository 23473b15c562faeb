// The state of the game, and all that the player can do to it.
import storage

import ./bake { Bake }
import ./loom { Loom }
import ./recipe { Recipe }
import ./shelf { Shelf }
import ./sound

// A stall in the browser counts for no more than this many milliseconds, so that it can't use up
// crossings that the player never saw.
const longest_gap = 100

pub type Phase =
  | choosing
  | ready
  | weaving
  | paused
  | resuming
  | lifting
  | carrying
  | crimping
  | baking
  | served

// There's one button, but a key, the mouse and several fingers can all hold it down.
pub type Holder = key(Text) | pointer(Int)

pub var phase = Phase.choosing
pub var recipe = Recipe.cherry
pub var loom: Loom = Recipe.cherry.loom(false)
pub var bake: Bake? = none  // This is there from when the weaving ends.
pub var is_practice = false
pub var shows_faults = true

var holders = Set<Holder>()

// The loom has been run up to this time, on the clock that frames and events share.
var caught_up_to: Int? = none

live saved_shelf = storage.slot("over-and-under-pie", Shelf())

pub live shelf = @saved_shelf.value
pub live is_held = not @holders.is_empty()
pub live is_at_loom = @phase is :ready | :weaving | :paused | :resuming

pub fn choose(recipe: Recipe) {
  @recipe = recipe
  @bake = none
  @phase = :choosing
}

pub fn set_practice(is_on: Bool) { @is_practice = is_on }

pub fn start() {
  sound.wake()
  @loom = @recipe.loom(@is_practice)
  @bake = none
  @holders.clear()
  @phase = :ready
}

pub fn start_at_full_speed() {
  @is_practice = false
  start()
}

pub fn move_on_to(recipe: Recipe) {
  @recipe = recipe
  start()
}

// A press or a release first runs the loom up to its own time. So a crossing gets the button as it
// was at that moment, even if that falls between two frames.
pub fn press(holder: Holder, time: F64) {
  if not @is_at_loom { return }
  catch_up(time)
  @holders.add(holder)
  if @phase == :ready { set_going() }
  if @phase == :paused { @phase = :resuming }
}

pub fn release(holder: Holder, time: F64) {
  catch_up(time)
  @holders.swap_remove(holder)
}

pub fn is_held_by(holder: Holder) -> Bool { @holders.has(holder) }

pub fn pause() {
  if @phase is :weaving | :resuming { @phase = :paused }
}

pub fn show_faults(is_on: Bool) { @shows_faults = is_on }

fn set_going() {
  @caught_up_to = none
  @phase = :weaving
}

fn catch_up(time: F64) {
  if @phase != :weaving { return }
  now = time.to_int() else return
  last = @caught_up_to else now
  @caught_up_to = max(now, last)
  made = @loom.lattice.passes.size
  @loom.advance(u32((now - last).clamp(0, longest_gap)), @is_held)
  if @loom.lattice.passes.get(made) is some(pass) { sound.crossing(pass) }
  if @loom.is_finished() { finish() }
}

fn finish() {
  baked = Bake(@recipe, @loom.lattice)
  if baked.stars() > 0 and not @is_practice {
    @saved_shelf.change(it => it.record(baked.recipe, baked.stars()))
  }

  @bake = baked
  @phase = :lifting
}

task weave {
  run while @phase == :weaving

  loop { catch_up(await Window.next_frame()) }
}

// The press that ends a pause mustn't decide a crossing, so there's time to let go again.
task count_in {
  run while @phase == :resuming

  await sleep(1s)
  set_going()
}

// The waits match the animations in stage.css.
task lift_and_bake {
  run while @bake is not none

  baked = @bake else return
  if not baked.holds() { sound.strips_drop() }
  await sleep(if baked.holds() { 1800ms } else { 2800ms })
  @phase = :carrying
  await sleep(1100ms)
  @phase = :crimping
  await sleep(1100ms)
  @phase = :baking
  await sleep(2600ms)
  @phase = :served
  sound.served(baked.stars())
}

// A key that's let go in another window is never reported, so leaving lets go of everything.
task pause_when_away {
  loop {
    await Window.wait_for(["blur", "visibilitychange"])
    pause()
    @holders.clear()
  }
}
