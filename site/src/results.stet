// What's beside the table from the lifting onward.
import icons { Icon }

import ./bake { Bake }
import ./designer
import ./game
import ./lattice { Drawing }
import ./recipe { Recipe }
import ./recipe_card { MakeForReal }
import ./stars { StarRow }
import ./verdict

table progress(phase: game.Phase) -> Str {
  :lifting  => "Lifting the lattice…"
  :carrying => "Over to the pie…"
  :crimping => "Trimming and crimping…"
  else      => "Into the oven…"
}

pub view Results(bake: Bake) {
  <h2>{bake.recipe.title()}</h2>
  <div class="outcome" role="status">
    if game.phase == :served {
      <Verdict bake={bake}/>
    } else {
      <p class="progress">{progress(game.phase)}</p>
    }
  </div>
  if game.phase == :served { <NextSteps bake={bake}/> }
}

view Verdict(bake: Bake) {
  if bake.marking is not none { <StarRow stars={bake.stars()} is_award={true}/> }
  <h3>{verdict.headline(bake)}</h3>
  <dl class="tally">
    if bake.marking is some(marking) {
      <div>
        <dt>"In pattern"</dt>
        <dd>"{bake.woven_count() - marking.marks_lost()} of {bake.woven_count()}"</dd>
      </div>
    }
    <div>
      <dt>"Strips on the pie"</dt>
      <dd>"{bake.kept.size} of {2 * bake.lattice.width}"</dd>
    </div>
  </dl>
  <p class="remark">{verdict.about_lifting(bake)}</p>
  if verdict.about_shift(bake) is some(remark) { <p class="remark">{remark}</p> }
  if verdict.about_slip(bake) is some(remark) { <p class="remark">{remark}</p> }
  if game.is_practice and bake.stars() > 0 {
    <p class="muted">"This was practice, so its stars aren't kept."</p>
  } else if game.design_lost_stars {
    <p class="muted">
      "These stars weren't kept. Either the design was changed in another tab, or the browser wouldn't store them."
    </p>
  } else if bake.marking is not none and bake.stars() < 3 {
    <p class="muted">
      "A lattice that holds wins a star for three marks in four, two for nine in ten, and three for all."
    </p>
  }
}

// What the big button offers.
type Lead = full_speed | next(Recipe) | again

fn lead_after(bake: Bake, is_practice: Bool) -> Lead {
  if bake.stars() == 0 { return :again }
  if is_practice { return :full_speed }
  if bake.recipe.next() is some(next) { :next(next) } else { :again }
}

view NextSteps(bake: Bake) {
  live lead = lead_after(bake, game.is_practice)

  if bake.has_faults() {
    <label>
      <input
        type="checkbox"
        role="switch"
        checked={game.shows_faults}
        on.change={game.show_faults(checked)}
      />
      "Mark what went wrong"
    </label>
  }
  match @lead {
    :full_speed => <button class="primary large" autofocus on.click={game.start_at_full_speed()}>
      "Try it at full speed"
    </button>
    :next(recipe) => <button class="primary large" autofocus on.click={game.move_on_to(recipe)}>
      "Next: {recipe.title()}"
    </button>
    :again => <button class="primary large" autofocus on.click={game.start()}>
      "Bake it again"
    </button>
  }
  <div class="actions">
    if @lead is not :again {
      <button class="ghost" on.click={game.start()}>
        <Icon name={icons.rotate_ccw}/>"Bake it again"
      </button>
    }
    if bake.holds() {
      <MakeForReal recipe={bake.recipe} lattice={bake.lattice}/>
    }
    <button class="ghost" on.click={designer.open_new(Drawing(copy bake.lattice))}>
      <Icon name={icons.pencil}/>"Open on the board"
    </button>
    <button class="ghost" on.click={game.choose(bake.recipe)}>
      <Icon name={icons.book_open}/>"Menu"
    </button>
  </div>
}
