// The first screen's choice of pies.
import icons { Icon }
import widgets/dialog

import ./bake { Stars }
import ./board_words
import ./classic_stars
import ./designer
import ./designs
import ./game
import ./notebook { Design, DesignId }
import ./recipe { Recipe, classics }
import ./recipe_card { MakeForReal }
import ./stars { StarRow }
import ./swatch { Swatch }

pub view Menu() {
  live is_loose = not game.would_drop.is_empty()

  fn go_on() {
    if @is_loose and game.recipe is :own(id, design) {
      designer.open(id, design)
    } else {
      game.start()
    }
  }

  <p class="intro">
    <b>"Hold"</b> " to pass a strip over, and " <b>"let go"</b> " to pass it under. "
    "Carry on the pattern as the strips speed up, then see if your lattice survives the lift."
  </p>
  <div class="recipes" role="group" aria-label="Pies">
    for recipe in classics key recipe.key() { <Choice recipe={recipe}/> }
    for id, design in designs.notebook.designs key id { <Choice recipe={:own(id, design)}/> }
  </div>
  <button class="design" on.click={designer.open_new()}>
    <Icon name={icons.pencil}/>"Design your own"
  </button>
  <label>
    <input
      type="checkbox"
      role="switch"
      checked={game.is_practice}
      on.change={game.set_practice(checked)}
    />
    "Practice: slower, with dots to follow"
  </label>
  if @is_loose {
    <p class="danger">
      "{board_words.forecast(game.would_drop)} It can't be woven or printed until it holds."
    </p>
  }
  <button class="primary large" autofocus on.click={go_on()}>
    if @is_loose { "Mend it on the board" } else { "Start weaving" }
  </button>
  <div class="actions">
    <MakeForReal recipe={game.recipe} lattice={game.recipe.goal()}/>
    if game.recipe is :own(id, design) { <DesignActions key={id} id={id} design={design}/> }
  </div>
}

view DesignActions(id: DesignId, design: Design) {
  var has_failed = false

  action delete() {
    skip if running

    @has_failed = false
    is_sure = await dialog.confirm(
      "Delete {design.name}?",
      detail: "Its crossings and its stars can't be brought back.",
      accept: "Delete it",
      decline: "Keep it",
      is_destructive: true,
    )

    if is_sure {
      designs.delete(id) catch _ { @has_failed = true }
    }
  }

  <button class="ghost" on.click={designer.open(id, design)}>
    <Icon name={icons.pencil}/>"Change or rename"
  </button>
  <button class="ghost" on.click={delete()}><Icon name={icons.trash_2}/>"Delete"</button>
  if @has_failed {
    <p class="danger" role="alert" tabindex="-1" autofocus>
      "Not deleted. The browser wouldn't store the change."
    </p>
  }
}

fn best_stars(recipe: Recipe) -> Stars {
  match recipe {
    :classic(classic) => classic_stars.shelf.stars(classic)
    :own(_, design) => design.stars
  }
}

view Choice(recipe: Recipe) {
  <button
    class="plain recipe fruit-{recipe.fruit().name}"
    class.freestyle={recipe.pattern() is none}
    aria-label={recipe.title()}
    aria-describedby="about-{recipe.key()}"
    aria-pressed={recipe == game.recipe}
    on.click={game.choose(recipe)}
  >
    <Swatch lattice={recipe.goal()}/>
    <span>
      <strong>{recipe.title()}</strong>
      <small id="about-{recipe.key()}">
        "{recipe.width()} × {recipe.width()}"
        if recipe.pattern() is none {
          ", and any pattern you like"
        } else {
          <StarRow stars={best_stars(recipe)}/>
        }
      </small>
    </span>
  </button>
}
