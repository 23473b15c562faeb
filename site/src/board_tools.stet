// What's beside the board.
import icons { Icon }

import ./board_words
import ./designer
import ./lattice { BoardSize }
import ./recipe_card { MakeForReal }

pub view BoardTools() {
  live lattice = designer.lattice
  live holds = designer.dropped.is_empty()

  fn save() {
    designer.save()
    Window.scroll_into_view("saving")
  }

  <h2>"Design your own"</h2>
  <div class="forecast" class.loose={not @holds} role="status">
    <p>{board_words.forecast(designer.dropped)}</p>
    if designer.mend is some(mend) {
      for i, words in board_words.about_mend(@lattice, mend) key i { <p class="mends">{words}</p> }
    }
  </div>
  <div class="tools">
    <select aria-label="Size" value={BoardSize(@lattice.width)} on.change={designer.resize(value)}>
      for size in 5..=11 { <option value={size}>"{size} × {size}"</option> }
    </select>
    <button disabled={not designer.draft.can_undo()} on.click={designer.undo()}>
      <Icon name={icons.undo_2}/>"Undo"
    </button>
    if not @holds {
      <button class="primary" on.click={designer.make_it_hold()}>"Make it hold"</button>
    }
  </div>
  <label>
    <input
      type="checkbox"
      role="switch"
      checked={designer.is_mirrored}
      on.change={designer.switch_mirror()}
    />
    "Mirror"
  </label>
  <p class="hint">
    if @holds {
      "Click or tap a crossing to turn it over."
      <span class="keys">" Or use the arrow keys and " <kbd>"Space"</kbd> "."</span>
    } else {
      "It can be saved, but not woven or printed until it holds."
    }
  </p>
  <form on.submit={save()}>
    <input
      aria-label="Name"
      placeholder="Name your design"
      autocomplete="off"
      aria-describedby="saving"
      value={designer.name}
      on.input={designer.rename(value)}
    />
    <button class.primary={@holds}>"Save"</button>
    <p id="saving" role="status" class.danger={designer.problem is not none}>
      if designer.problem is some(problem) {
        "Not saved. {problem}"
      } else if designer.is_saved {
        "Saved."
      }
    </p>
  </form>
  <div class="actions">
    <MakeForReal recipe={designer.recipe} lattice={@lattice}/>
    <button class="ghost" on.click={designer.leave()}><Icon name={icons.book_open}/>"Menu"</button>
  </div>
}
