// Tests write a lattice as a chart, with a word for each row: "o" is over, and "." is under.
import ./bake { Bake }
import ./lattice { Drawing, Lattice, Pass, Width }
import ./recipe { Classic, Recipe }

// The player's rows of a Cherry Checker that has no mistakes.
pub const flawless_cherry = "o.o.o. .o.o.o o.o.o. .o.o.o"

// What a new board has.
pub const checker = "o.o.o.o .o.o.o. o.o.o.o .o.o.o. o.o.o.o .o.o.o. o.o.o.o"

// Strips 1, 2, A and B are woven together, and only lie on top of the rest.
pub const two_mats = "o.ooooo .oooooo ..o.o.o ...o.o. ..o.o.o ...o.o. ..o.o.o"

pub const loose_heart = "....... .oo.oo. ooooooo ooooooo .ooooo. ..ooo.. ...o..."
pub const mirrored_heart = "o.....o .oo.oo. .ooooo. .ooooo. .ooooo. ..ooo.. ...o..."
pub const heart = "o...... .oo.oo. .oooooo .oooooo .ooooo. ..ooo.. ...o..."

// The loosest lattice of its size.
pub fn all_over(width: Size) -> Text { List.filled(width, "o".repeat(width)).join(" ") }

pub fn passes_of(chart: Str) -> List<Pass> {
  chart.bytes.filter(mark => mark != ' ').map(mark => if mark == 'o' { Pass.over } else { :under })
}

pub fn lattice_of(chart: Str) -> Lattice {
  Lattice { width: Width(chart.cut(' ').0.size), passes: passes_of(chart) }
}

pub fn drawing_of(chart: Str) -> Drawing { Drawing(lattice_of(chart)) }

pub fn chart_of(lattice: Lattice) -> Text {
  marks = lattice.passes.map(pass => if pass == :over { "o" } else { "." })
  marks.chunks(lattice.width).map(row => row.join("")).join(" ")
}

// Bakes the page's own rows, and then these of the player's.
pub fn bake_of(classic: Classic, rows: Str) -> Bake { finished(:classic(classic), rows) }

pub fn finished(recipe: Recipe, rows: Str) -> Bake {
  var lattice = recipe.loom(false).lattice
  lattice.passes.extend(passes_of(rows))
  Bake(recipe, lattice)
}
