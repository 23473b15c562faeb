// What's beside the table during the weaving.
import icons { Icon }

import ./bake
import ./game
import ./pattern { Pattern }
import ./pressable { Pressable }
import ./swatch { Swatch }

table lesson(pattern: Pattern?) -> Str {
  some(:checker)  => "Over one, under one. Each strip does the opposite of the one above."
  some(:diagonal) => "Over two, under two. Each strip moves that one step to the right."
  some(:diamond)  => "Over two, under two, stepping out from the center. After the middle strip, step back in."
  some(:drawn(_)) => "Light is over, and dark is under."
  none            => "Weave whatever you like, such as this heart. It only has to hold together."
}

pub view Controls() {
  live lattice = game.loom.lattice
  live recipe = game.recipe
  live strip = min(@lattice.row_of(@lattice.passes.size) + 1, @lattice.width)
  live woven = game.loom.woven_count()
  live marking = bake.marking_of(@recipe, @lattice)

  <div class="lesson fruit-{@recipe.fruit().name}" class.own={@recipe is :own(_, _)}>
    <Swatch lattice={@recipe.goal()}/>
    <div>
      <h2>{@recipe.title()}</h2>
      <p>{lesson(@recipe.pattern())}</p> if game.is_practice {
        <p><b>"Practice: hold at each dot."</b></p>
      }
    </div>
  </div>
  <dl class="tally">
    <div><dt>"Strip"</dt><dd>"{@strip} of {@lattice.width}"</dd></div>
    if @marking is some(marking) {
      <div><dt>"In pattern"</dt><dd>"{@woven - marking.marks_lost()} of {@woven}"</dd></div>
    }
  </dl>
  <Pressable class="hold">
    <button
      id="hold"
      class="plain"
      aria-label="Hold to pass over"
      aria-pressed={game.is_held}
      autofocus
      on.keydown={
        if event.key == "Enter" and not event.repeat {
          game.press(:key(event.code), event.time_stamp)
        }
      }
    >
      <strong>
        if game.is_held { "Over" } else { "Under" }
      </strong>
      <small>
        if game.is_held { "Let go to pass under" } else { "Hold to pass over" }
      </small>
    </button>
  </Pressable>
  <p class="keys">
    "Hold " <kbd>"Space"</kbd> ", or press anywhere on the table. " <kbd>"Esc"</kbd> " pauses."
  </p>
  <div class="actions">
    <button class="ghost" disabled={game.phase is :ready | :paused} on.click={game.pause()}>
      <Icon name={icons.pause}/>"Pause"
    </button>
    <button class="ghost" on.click={game.start()}>
      <Icon name={icons.rotate_ccw}/>"Start over"
    </button>
    <button class="ghost" on.click={game.choose(@recipe)}>
      <Icon name={icons.book_open}/>"Menu"
    </button>
  </div>
}
