// The pies on the menu: the classics, in order of difficulty, and then the baker's own.
import ./lattice { Lattice, Width }
import ./loom { Beat, Loom }
import ./notebook { Design, DesignId }
import ./pattern { Pattern }

// The page weaves the first `given_rows`. The player's first row moves at `beat`, and each later
// one takes `quickening` off that.
pub table Classic | title: Str | pattern: Pattern? | width: Width | given_rows: Size | beat: Int
    | quickening: Int {
  cherry     | "Cherry Checker"     | some(:checker)  | 6  | 2 | 760 | 70
  apple      | "Apple Diagonal"     | some(:diagonal) | 8  | 3 | 660 | 55
  blueberry  | "Blueberry Diamond"  | some(:diamond)  | 9  | 5 | 700 | 60
  pumpkin    | "Pumpkin Checker"    | some(:checker)  | 9  | 2 | 480 | 38
  rhubarb    | "Rhubarb Diagonal"   | some(:diagonal) | 11 | 3 | 450 | 30
  blackberry | "Blackberry Diamond" | some(:diamond)  | 11 | 4 | 540 | 36
  peach      | "Peach Freestyle"    | none            | 7  | 0 | 820 | 40
}

pub type Recipe = classic(Classic) | own(id: DesignId, design: Design)

pub const classics: List<Recipe> = Classic.all.map(classic => Recipe.classic(classic))

// This is the recipe's for good, and no other has it.
pub fn Recipe.key(self) -> Text {
  match self {
    :classic(classic) => classic.name
    :own(id, _) => id
  }
}

pub fn Recipe.title(self) -> Str {
  match self {
    :classic(classic) => classic.title
    :own(_, design) => design.name
  }
}

// The classic whose fruit is in the dish.
pub fn Recipe.fruit(self) -> Classic {
  if self is :classic(classic) { classic } else { :peach }
}

pub fn Recipe.pattern(self) -> Pattern? {
  match self {
    :classic(classic) => classic.pattern
    :own(_, design) => Pattern.drawn(design.lattice)
  }
}

pub fn Recipe.width(self) -> Width {
  match self {
    :classic(classic) => classic.width
    :own(_, design) => design.lattice.width
  }
}

// The number of rows that the page weaves, before the player's.
pub fn Recipe.given_rows(self) -> Size {
  if self is :classic(classic) { classic.given_rows } else { 2 }
}

// The number of crossings in those rows, which the loom and the judge call `given`.
pub fn Recipe.given_crossings(self) -> Size { @given_rows() * @width() }

// The beat of the player's row number `turn`.
fn Recipe.beat_of(self, turn: Int, is_practice: Bool) -> Int {
  beat = match self {
    :classic(classic) => classic.beat - turn * classic.quickening
    :own(_, _) => Classic.cherry.beat - turn * 40
  }

  if is_practice { beat * 3 / 2 } else { beat }
}

// Every strip comes faster than the one before it, but there's always a fifth of a second to react.
pub fn Recipe.beats(self, is_practice: Bool) -> List<Beat> {
  claim result.size == @width() - @given_rows()
  claim every turn in 1..result.size { result[turn] < result[turn - 1] }
  claim every beat in result { beat >= 200 }
  claim if self is :own(_, _) and not is_practice {
    every turn, beat in result { beat == Classic.cherry.beat - 40 * turn }
  }

  List.filled_by(@width() - @given_rows(), turn => Beat(@beat_of(turn, is_practice)))
}

pub fn Recipe.next(self) -> Recipe? {
  :classic(classic) = self else return none
  classics.get(Int(classic) + 1)
}

// The first rows as they should be. A freestyle pie has no pattern, and so it has none.
fn Recipe.rows(self, count: Size) -> Lattice {
  pattern = @pattern() else return Lattice { width: @width() }
  pattern.woven(@width(), count)
}

pub fn Recipe.loom(self, is_practice: Bool) -> Loom {
  claim result.lattice.width == @width() and result.beats == @beats(is_practice)

  // The page lays just the crossings that the judge leaves out, and they're the pattern's start.
  claim result.given == @given_crossings() and result.lattice.passes.size == result.given
  claim every at, pass in result.lattice.passes {
    @pattern() is some(pattern) and pass == pattern.pass_at(@width(), at)
  }

  Loom(@rows(@given_rows()), @beats(is_practice))
}

// The whole lattice that the recipe aims for. The page pictures it, prints its kitchen card, dots
// its overs in Practice, and won't weave it unless it holds. The freestyle pie's is only one idea.
pub fn Recipe.goal(self) -> Lattice {
  if @pattern() is not none { return @rows(@width()) }
  Lattice {
    width: @width(),
    passes: heart.bytes.map(mark => if mark == '#' { :over } else { :under }),
  }
}

const heart = "#.....#" + ".##.##." + "###.###" + ".#####." + "..###.." + "#..#..#" + ".#...#."
