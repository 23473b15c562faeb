// The table while a lattice is being designed: a grid, with a button for each crossing.
import widgets/list_keys

import ./designer
import ./lattice { Lattice, Strip }

pub view Board() {
  <div class="table">
    // The key makes a new grid for each size, whose cursor and focus start afresh.
    <Grid key={designer.lattice.width} lattice={designer.lattice}/>
  </div>
}

// The crossing that a key moves to, if it's one that moves.
fn moved(lattice: Lattice, from: Size, key: Str) -> Int? {
  (width, row, column) = (lattice.width, lattice.row_of(from), lattice.column_of(from))
  if list_keys.move_for(key, :row) is some(move) {
    return row * width + try list_keys.item_after(move, column, width, :stop, _ => true)
  }

  move = try list_keys.move_for(key, :column)
  column + width * try list_keys.item_after(move, row, width, :stop, _ => true)
}

view Grid(lattice: Lattice) {
  var cursor: Size = 0  // Tab stops at this crossing alone.

  // A new grid puts the focus on A1, unless Undo brought it back, since the next press of Undo
  // would then turn A1. This is a var, so it's settled as the grid appears and no later change
  // moves the focus. While the arrow keys are working Size, Stet leaves the focus there.
  var takes_focus = designer.draft.origin is not :undone

  <div
    class="board"
    role="grid"
    aria-label="Crossings"
    style.grid-template="0.8fr repeat({lattice.width}, 1fr) / 0.8fr repeat({lattice.width}, 1fr)"
    on.keydown={
      to = moved(lattice, @cursor, event.key) else return
      event.prevent_default()
      Window.focus("crossing-{to}")
    }
  >
    <div role="row">
      <span role="columnheader" aria-label="Strip"></span>
      for column in 0..lattice.width { <Tag role="columnheader" strip={:upright(column)}/> }
    </div>
    for row in 0..lattice.width {
      <div role="row">
        <Tag role="rowheader" strip={:row(row)}/>
        for at in row * lattice.width..(row + 1) * lattice.width {
          <span role="gridcell">
            <Crossing
              lattice={lattice}
              at={at}
              is_current={at == @cursor}
              takes_focus={at == 0 and @takes_focus}
              on.focus={@cursor = at}
            />
          </span>
        }
      </div>
    }
    if designer.is_mirrored { <div class="fold" aria-hidden="true"></div> }
  </div>
}

view Tag(strip: Strip, ...span) {
  <span ... class.tag={true} class.loose={designer.dropped.has(strip)}><b>{strip.label()}</b></span>
}

view Crossing(lattice: Lattice, at: Size, is_current: Bool, takes_focus: Bool, on.focus) {
  live pass = lattice.passes[at]

  <button
    id="crossing-{at}"
    class="plain crossing {@pass.name}"
    class.loose-row={designer.dropped.has(:row(lattice.row_of(at)))}
    class.loose-upright={designer.dropped.has(:upright(lattice.column_of(at)))}
    class.ringed={designer.mend is some(mend) and mend.turned.has(at)}
    data-crossing={lattice.crossing_label(at)}
    aria-label="{lattice.crossing_label(at)}, {@pass.name}"
    tabindex={if is_current { 0 } else { -1 }}
    autofocus={takes_focus}
    on.focus={on.focus()}
    on.click={designer.turn(at)}
  >
    <span class="ring"></span>
  </button>
}
