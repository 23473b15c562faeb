// Joins the button to the loom. Times are in milliseconds, on the clock that frames and events
// share.
import ./loom { Loom }

// A stall in the browser counts for no more than this, so that it can't use up crossings that the
// player never saw.
const longest_gap = 100

// There's one button, but a key, the mouse and several fingers can all hold it down.
pub type Holder = key(Text) | pointer(Int)

type Progress = stopped | starting | run_to(Int)

pub type Weaver {
  pub readonly loom: Loom,
  holders: Set<Holder> = Set(),
  progress: Progress = :stopped,
}

pub fn Weaver.new(take loom: Loom) -> Weaver { Weaver { loom } }

pub fn Weaver.is_held(self) -> Bool { not @holders.is_empty() }
pub fn Weaver.is_held_by(self, holder: Holder) -> Bool { @holders.has(holder) }

pub fn Weaver.start(edit self) { @progress = :starting }
pub fn Weaver.stop(edit self) { @progress = :stopped }
pub fn Weaver.let_go(edit self) { @holders.clear() }

// The earlier crossings are untouched, and the new ones follow the button as it was.
spec fn follows_button(before: Weaver, after: Weaver) -> Bool {
  made = before.loom.lattice.passes
  passes = after.loom.lattice.passes
  passes.size >= made.size
    and passes[..made.size] == made
    and every at in made.size..passes.size { (passes[at] == :over) == before.is_held() }
}

// An event can be stamped earlier than the latest frame, and then there's nothing to catch up on.
pub fn Weaver.catch_up(edit self, now: Int) {
  claim follows_button(old self, self) and @holders == old @holders

  if @progress is :starting { @progress = :run_to(now) }
  :run_to(last) = @progress else return
  if now <= last { return }
  @loom.advance(u32(min(now - last, longest_gap)), @is_held())
  @progress = :run_to(now)
}

// A press or a release first runs the loom up to its own time. So a crossing gets the button as it
// was at that moment, even if that falls between two frames.
pub fn Weaver.press(edit self, holder: Holder, now: Int) {
  claim follows_button(old self, self) and @is_held()

  @catch_up(now)
  @holders.add(holder)
}

pub fn Weaver.release(edit self, holder: Holder, now: Int) {
  claim follows_button(old self, self) and not @is_held_by(holder)

  @catch_up(now)
  @holders.swap_remove(holder)
}
