// Joins the button to the loom. Times are in milliseconds, on the clock that frames and events
// share.
import ./loom { Loom }

// A stall in the browser counts for no more than this, so that it can't use up crossings that the
// player never saw.
const longest_gap = 100

// There's one button, but a key, the mouse and several fingers can all hold it down. A key
// goes by its code, since two keys can have one name.
pub type Holder = key(Text) | mouse | finger(Int)

type Progress = stopped | starting | run_to(Int)

pub type Weaver {
  pub readonly loom: Loom,
  holders: Set<Holder> = Set(),
  progress: Progress = :stopped,
  shown: Int,  // The loom's clock at the latest frame.
}
  // Whatever is pressed, the loom is never more than a tenth of a second ahead of the latest frame.
  claim 0 <= @loom.elapsed - @shown <= 100

pub fn Weaver.new(take loom: Loom) -> Weaver {
  claim result.loom == old loom and result.progress == :stopped and not result.is_held()
  claim result.shown == result.loom.elapsed

  Weaver { shown: loom.elapsed, loom }
}

pub fn Weaver.is_held(self) -> Bool {
  claim result == any holder: Holder { @is_held_by(holder) }

  not @holders.is_empty()
}

pub fn Weaver.is_held_by(self, holder: Holder) -> Bool { @holders.has(holder) }

pub fn Weaver.start(edit self) {
  claim identical(self, Weaver { ..old self, progress: :starting })

  @progress = :starting
}

pub fn Weaver.stop(edit self) {
  claim identical(self, Weaver { ..old self, progress: :stopped })

  @progress = :stopped
}

pub fn Weaver.let_go(edit self) {
  claim @loom == old @loom and @progress == old @progress and @shown == old @shown
  claim not @is_held()

  @holders.clear()
}

// The earlier crossings are untouched, and the new ones follow the button as it was.
spec fn follows_button(before: Weaver, after: Weaver) -> Bool {
  made = before.loom.lattice.passes
  passes = after.loom.lattice.passes
  passes.size >= made.size
    and passes[..made.size] == made
    and every at in made.size..passes.size { (passes[at] == :over) == before.is_held() }
}

// How much further the loom may run before the player has been shown another frame.
spec fn leeway(weaver: Weaver) -> Int { weaver.shown + 100 - weaver.loom.elapsed }

// The loom's clock has been run up to `now`, as far as its leeway goes, and not at all while it's
// stopped. A Loom has made just the crossings whose moments its clock has reached.
spec fn keeps_time(before: Weaver, after: Weaver, now: Int) -> Bool {
  run = after.loom.elapsed - before.loom.elapsed
  after.loom.moments == before.loom.moments
    and after.loom.given == before.loom.given
    and match before.progress {
      :stopped => run == 0 and after.progress == :stopped
      :starting => run == 0 and after.progress == :run_to(now)
      :run_to(last) if now <= last => run == 0 and after.progress == :run_to(last)
      :run_to(last) => run == min(now - last, leeway(before)) and after.progress == :run_to(now)
    }
}

// An event can be stamped earlier than the latest frame, and then there's nothing to catch up on.
fn Weaver.catch_up(edit self, now: Int) {
  claim follows_button(old self, self) and @holders == old @holders
  claim keeps_time(old self, self, now) and @shown == old @shown

  if @progress is :starting { @progress = :run_to(now) }
  :run_to(last) = @progress else return
  if now <= last { return }
  unseen = @loom.elapsed - @shown
  @loom.advance(u32(min(now - last, longest_gap - unseen)), @is_held())
  @progress = :run_to(now)
}

pub fn Weaver.run_frame(edit self, now: Int) {
  claim follows_button(old self, self) and @holders == old @holders
  claim keeps_time(old self, self, now)

  // A gap between two frames counts for a tenth of a second at most, all told.
  claim @shown == @loom.elapsed and @shown - old @shown <= 100

  @catch_up(now)
  @shown = @loom.elapsed
}

// A press or a release first runs the loom up to its own time. So a crossing gets the button as it
// was at that moment, even if that falls between two frames.
pub fn Weaver.press(edit self, holder: Holder, now: Int) {
  claim follows_button(old self, self) and @is_held()
  claim keeps_time(old self, self, now) and @shown == old @shown
  claim every other: Holder {
    @is_held_by(other) == (other == holder or old @is_held_by(other))
  }

  @catch_up(now)
  @holders.add(holder)
}

pub fn Weaver.release(edit self, holder: Holder, now: Int) {
  claim follows_button(old self, self)
  claim keeps_time(old self, self, now) and @shown == old @shown
  claim every other: Holder {
    @is_held_by(other) == (other != holder and old @is_held_by(other))
  }

  @catch_up(now)
  @holders.swap_remove(holder)
}

// The rule from the player's side. If the button changes between two frames, each crossing that was
// due between them is made, with the old button up to that instant and the new one after it.
// Nothing calls this, and it's here for its claim.
pub fn a_change_counts_from_its_own_instant(
  before: Weaver,
  holder: Holder,
  is_press: Bool,
  frames: (Int, Int),
  instant: Int,
) -> ProofOnly<Bool> {
  require before.progress == :run_to(frames.0)
  proved require frames.0 <= instant <= frames.1 <= frames.0 + leeway(before)
  claim result

  var after = copy before
  if is_press { after.press(holder, instant) } else { after.release(holder, instant) }
  after.run_frame(frames.1)
  proof_only(
    every i,
    moment in before.loom.moments {
      due = frames.0 + moment - before.loom.elapsed
      is_held = if due <= instant { before.is_held() } else { after.is_held() }
      if frames.0 < due <= frames.1 {
        after.loom.lattice.passes.get(before.loom.given + i) is some(pass)
          and (pass == :over) == is_held
      }
    },
  )
}
