// Compares the judge with a slow model that's written from the rules in README.md.
import ./charts { chart_of }
import ./judge { Marking, Reading, Side, Slip, mark }
import ./lattice { BoardSize, Drawing, Lattice, Pass, Width }
import ./pattern { Pattern }
import ./recipe { classics }

// The pattern, with each row at its own shift.
fn picture(pattern: Pattern, width: Width, shifts: [Int]) -> List<Pass> {
  if pattern is :drawn(drawing) { return rolled(drawing, shifts) }
  List.filled_by(width * width, at => pattern.pass_at(width, at, shifts[at / width]))
}

// Moves each row a step at a time, and puts what falls off one edge back at the other.
fn rolled(drawing: Drawing, shifts: [Int]) -> List<Pass> {
  var passes = List<Pass>()
  for row in 0..drawing.width {
    var strip = List.filled_by(drawing.width, at => drawing.passes[row * drawing.width + at])
    for _ in 0..shifts[row] { strip.insert(0, strip.remove(strip.size - 1)) }
    for _ in shifts[row]..0 { strip.push(strip.remove(0)) }
    passes.extend(strip)
  }

  passes
}

fn row_shifts(width: Width, reading: Reading) -> List<Int> {
  var shifts = List.filled(width, reading.shift)
  if reading.slip is some(slip) {
    for row in slip.row..width {
      shifts[row] += if slip.side == :left { -1 } else { 1 }
    }
  }

  shifts
}

// Every reading as far out as the pie is wide, in the order that ties are settled in.
fn readings_in_order(width: Width, given_rows: Size) -> List<Reading> {
  var shifts: List<Int> = [0]
  for distance in 1..=width { shifts.extend([distance, -distance]) }

  var readings = shifts.map(shift => Reading { shift })
  for shift in shifts {
    for row in reverse given_rows + 1..width {
      for side in [Side.right, :left] { readings.push(Reading { shift, slip: Slip { row, side } }) }
    }
  }

  readings
}

// The marks that are lost, and how.
fn model(pattern: Pattern, lattice: Lattice, given_rows: Size) -> (Int, Marking) {
  width = lattice.width
  var best: (Int, Marking)? = none
  for reading in readings_in_order(width, given_rows) {
    shifts = row_shifts(width, reading)
    centers = shifts.map(shift => width / 2 + shift)
    if pattern == :diamond and centers.any(center => center <= 0 or center >= width - 1) {
      continue
    }

    goal = picture(pattern, width, shifts)
    var mistakes = List<Size>()
    for at in given_rows * width..lattice.passes.size {
      if lattice.passes[at] != goal[at] { mistakes.push(at) }
    }

    lost = mistakes.size + if reading.slip is none { 0 } else { 2 }
    if best is some((fewest, _)) and fewest <= lost { continue }
    best = (lost, Marking { reading, mistakes })
  }

  best else panic("a pattern can always sit where it started")
}

fn expect_agreement(pattern: Pattern, lattice: Lattice, given_rows: Size) {
  marking = mark(pattern, lattice, given_rows * lattice.width)
  expect (pattern, chart_of(lattice), (marking.marks_lost(), marking))
    == (pattern, chart_of(lattice), model(pattern, lattice, given_rows))
}

// So small a pie is full of ties.
test "the judge agrees with the model on every way to finish a pie that's four strips wide" {
  set_time_limit(120s)
  pattern = each(Pattern.checker, Pattern.diagonal, Pattern.diamond)
  for overs in 0..4096 {
    var lattice = pattern.woven(4, 1)
    for bit in 0..12 {
      lattice.passes.push(if ((overs >> bit) & 1) == 1 { :over } else { :under })
    }

    expect_agreement(pattern, lattice, 1)
  }
}

type Drift = Int where -2 <= it <= 2

test "the judge agrees with the model on pies that drift, go wrong and stop partway" (
  start: u8,
  drifts: List<(u8, Drift)>,
  wrongs: List<u8>,
  unwoven: u8,
) {
  set_time_limit(120s)
  for recipe in classics {
    pattern = recipe.pattern() else continue
    width = recipe.width()
    var shifts = List.filled(width, Int(start) % width - width / 2)
    for (from, drift) in drifts[..min(drifts.size, 3)] {
      for row in recipe.given_rows() + Int(from) % (width - recipe.given_rows())..width {
        shifts[row] += drift
      }
    }

    var passes = picture(pattern, width, shifts)
    for wrong in wrongs {
      at = Int(wrong) % passes.size
      passes[at] = if passes[at] == :over { :under } else { :over }
    }

    expect_agreement(pattern, Lattice { width, passes }, recipe.given_rows())
    passes.truncate(passes.size - Int(unwoven) % ((width - recipe.given_rows()) * width + 1))
    expect_agreement(pattern, Lattice { width, passes }, recipe.given_rows())
  }
}

test "the judge agrees with the model on any drawing that drifts, goes wrong and stops partway" (
  width: BoardSize,
  drawn: [Pass; 121],
  start: u8,
  drifts: [(u8, Drift); 2],
  wrongs: List<u8>,
  unwoven: u8,
) {
  set_time_limit(120s)
  drawing = Drawing(Lattice { width, passes: drawn[..width * width].map(pass => pass) })
  var shifts = List.filled(width, Int(start) % width)
  for (from, drift) in drifts {
    for row in 2 + Int(from) % (width - 2)..width { shifts[row] += drift }
  }

  var lattice = Lattice { width, passes: rolled(drawing, shifts) }
  for wrong in wrongs {
    lattice = lattice.turned_at(Size(wrong) % lattice.passes.size)
  }

  expect_agreement(:drawn(drawing), lattice, 2)
  lattice.passes.truncate(lattice.passes.size - Int(unwoven) % ((width - 2) * width + 1))
  expect_agreement(:drawn(drawing), lattice, 2)
}
