// The first screen's choice of pies.
import icons { Icon }

import ./designer
import ./designs
import ./game
import ./recipe { Recipe, classics }
import ./recipe_card { MakeForReal }
import ./stars { StarRow }
import ./swatch { Swatch }

pub view Menu() {
  <p class="intro">
    <b>"Hold"</b> " to pass a strip over, and " <b>"let go"</b> " to pass it under. "
    "Carry on the pattern as the strips speed up, then see if your lattice survives the lift."
  </p>
  <div class="recipes" role="group" aria-label="Pies">
    for recipe in classics key recipe.key() { <Choice recipe={recipe}/> }
    for id, design in designs.notebook.designs key id { <Choice recipe={:own(id, design)}/> }
  </div>
  <button class="design" on.click={designer.open_new()}>
    <Icon name={icons.pencil}/>"Design your own"
  </button>
  <label>
    <input
      type="checkbox"
      role="switch"
      checked={game.is_practice}
      on.change={game.set_practice(checked)}
    />
    "Practice: slower, with dots to follow"
  </label>
  <button class="primary large" autofocus on.click={game.start()}>"Start weaving"</button>
  <div class="actions">
    <MakeForReal recipe={game.recipe} lattice={game.recipe.sample()}/>
    if game.recipe is :own(id, design) {
      <button class="ghost" on.click={designer.open(id, design)}>
        <Icon name={icons.pencil}/>"Change or rename"
      </button>
    }
  </div>
}

view Choice(recipe: Recipe) {
  <button
    class="plain recipe fruit-{recipe.fruit().name}"
    class.freestyle={recipe.pattern() is none}
    aria-label={recipe.title()}
    aria-describedby="about-{recipe.key()}"
    aria-pressed={recipe == game.recipe}
    on.click={game.choose(recipe)}
  >
    <Swatch lattice={recipe.sample()}/>
    <span>
      <strong>{recipe.title()}</strong>
      <small id="about-{recipe.key()}">
        "{recipe.width()} × {recipe.width()}"
        if recipe.pattern() is none {
          ", and any pattern you like"
        } else {
          <StarRow stars={game.stars(recipe)}/>
        }
      </small>
    </span>
  </button>
}
