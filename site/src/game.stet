// The state of the game, and all that the player can do to it.
import ./bake { Bake }
import ./classic_stars
import ./designs
import ./lifting
import ./recipe { Recipe }
import ./sound
import ./timing
import ./weaver { Holder, Weaver }

pub type Phase =
  | choosing
  | designing
  | ready
  | weaving
  | paused
  | resuming
  | lifting
  | carrying
  | crimping
  | baking
  | served

pub var phase = Phase.choosing
pub var bake: Bake? = none  // This is there from when the weaving ends.
pub var is_practice = false
pub var shows_faults = true
pub var design_lost_stars = false  // The latest bake won stars that its design couldn't be given.

var chosen = Recipe.classic(:cherry)
var weaver = Weaver(Recipe.classic(:cherry).loom(false))

// Another tab may change or delete a design. The menu follows that, but a pie that's under way is
// finished as it was begun.
pub live recipe = if @phase is :choosing | :designing { latest(@chosen) } else { @chosen }

pub live would_drop = lifting.dropped_strips(@recipe.goal())
pub live loom = @weaver.loom
pub live is_held = @weaver.is_held()
pub live is_at_loom = @phase is :ready | :weaving | :paused | :resuming

// What's lifted, judged and served is the whole of what was woven, for the pie that was chosen.
tested claim (@bake is none) == (@phase is :choosing | :designing or @is_at_loom)

tested claim if @bake is some(baked) {
  baked.recipe == @recipe and baked.lattice == @loom.lattice and @loom.is_finished()
}

// A loose design never gets to the loom.
tested claim if @is_at_loom { @would_drop.is_empty() }

// The loom is the chosen pie's, at the chosen speed, and it's never left waiting once it's full.
tested claim if @is_at_loom {
  @loom.beats == @recipe.beats(@is_practice) and not @loom.is_finished()
}

fn latest(recipe: Recipe) -> Recipe {
  :own(id, _) = recipe else return recipe
  designs.notebook.recipe(id) else :classic(:cherry)
}

pub fn choose(recipe: Recipe) {
  @weaver.stop()
  @chosen = recipe
  @bake = none
  @phase = :choosing
}

pub fn go_to_board() {
  @bake = none
  @phase = :designing
}

pub fn set_practice(is_on: Bool) { @is_practice = is_on }

pub fn start() {
  if not @would_drop.is_empty() { return }
  sound.wake()
  @chosen = @recipe
  @weaver = Weaver(@chosen.loom(@is_practice))
  @bake = none
  @phase = :ready
}

pub fn start_at_full_speed() {
  @is_practice = false
  start()
}

pub fn move_on_to(recipe: Recipe) {
  @chosen = recipe
  start()
}

pub fn press(holder: Holder, time: F64) {
  if not @is_at_loom { return }
  step_weaver(it => it.press(holder, milliseconds(time)))
  if @phase == :ready { set_going() }
  if @phase == :paused { @phase = :resuming }
}

pub fn release(holder: Holder, time: F64) {
  step_weaver(it => it.release(holder, milliseconds(time)))
}

pub fn is_held_by(holder: Holder) -> Bool { @weaver.is_held_by(holder) }

pub fn pause() {
  @weaver.stop()
  if @phase is :weaving | :resuming { @phase = :paused }
}

pub fn show_faults(is_on: Bool) { @shows_faults = is_on }

fn milliseconds(time: F64) -> Int { time.to_int() else panic("the browser's times are finite") }

fn set_going() {
  @weaver.start()
  @phase = :weaving
}

// A step may let time pass, and so make a crossing. That's sounded, and it may be the last.
fn step_weaver(step: fn(edit Weaver)) {
  next = @loom.lattice.passes.size
  step(edit @weaver)
  pass = @loom.lattice.passes.get(next) else return
  sound.crossing(pass)
  if @loom.is_finished() { finish() }
}

fn finish() {
  baked = Bake(@recipe, @loom.lattice)
  @design_lost_stars = false
  if baked.stars() > 0 and not @is_practice { keep_stars(baked) }
  @bake = baked
  @phase = :lifting
}

fn keep_stars(baked: Bake) {
  match baked.recipe {
    :classic(classic) => classic_stars.record(classic, baked.stars())
    :own(_, _) => designs.record(baked) catch _ { @design_lost_stars = true }
  }
}

task weave {
  run while @phase == :weaving

  loop {
    now = await Window.next_frame()
    step_weaver(it => it.run_frame(milliseconds(now)))
  }
}

// The press that ends a pause mustn't decide a crossing, so there's time to let go again.
task count_in {
  run while @phase == :resuming

  await sleep(1s)
  set_going()
}

task lift_and_bake {
  run while @bake is not none

  baked = @bake else return
  if not baked.holds() { sound.strips_drop() }
  await sleep(if baked.holds() { timing.lifting } else { timing.lifting_and_falling })
  @phase = :carrying
  await sleep(timing.carrying)
  @phase = :crimping
  await sleep(timing.crimping)
  @phase = :baking
  await sleep(timing.baking)
  @phase = :served
  sound.served(baked.stars())
}

// A key that's let go in another window is never reported, so leaving lets go of everything.
task pause_when_away {
  loop {
    await Window.wait_for(["blur", "visibilitychange"])
    pause()
    @weaver.let_go()
  }
}
