// A button that opens the steps for making a lattice in real pastry. It only works for a
// lattice that holds, so that no butter is wasted.
import icons { Icon }
import widgets/dialog

import ./lattice { Lattice }
import ./lifting
import ./method
import ./more_below { MoreBelow }
import ./recipe { Recipe }
import ./swatch { Swatch }

pub view MakeForReal(recipe: Recipe, lattice: Lattice) {
  var is_open = false
  live holds = lifting.holds(lattice)

  <button class="ghost" disabled={not @holds} on.click={@is_open = true}>
    <Icon name={icons.chef_hat}/>"Make it for real"
  </button>
  if @is_open and @holds {
    <dialog.Dialog class="kitchen-card" aria-label="Make it for real" on.close={@is_open = false}>
      <article class="method fruit-{recipe.fruit().name}">
        // With the focus here, a long card opens at its top.
        <h2 tabindex="-1" autofocus>"{recipe.title()}, in real pastry"</h2>
        <p>{method.preparation(lattice)}</p>
        <p>
          "For the pattern to show as pictured, make the uprights from a darker pastry, such as one with cocoa."
        </p>
        <p>
          "Work down from the top. For each strip, fold back the uprights that its step names, lay the strip across the rest, and unfold them."
        </p>
        <div class="steps">
          <ol>
            for i, step in method.steps(lattice) key i { <li>{step}</li> }
          </ol>
          <Swatch lattice={lattice}/>
        </div>
        <p>"Chill it until firm, slide it onto the pie, then trim, crimp and brush with egg."</p>
        <div class="actions">
          <button on.click={Window.print()}><Icon name={icons.printer}/>"Print"</button>
          <button class="primary" on.click={@is_open = false}>"Close"</button>
        </div>
        <MoreBelow end_id="end-of-card"/>
      </article>
    </dialog.Dialog>
  }
}
