import ./charts { chart_of, lattice_of }
import ./lattice { Pass, Width }

fn turned(chart: Str) -> Text {
  lattice = lattice_of(chart)
  turns_between(lattice, mended(lattice)).map(at => lattice.crossing_label(at)).join(" ")
}

test "a lattice that holds is left alone" { expect turned("o.o .o. o.o") == "" }

test "a solid diamond wants one crossing" {
  expect turned("...o... ..ooo.. .ooooo. ooooooo .ooooo. ..ooo.. ...o...") == "D4"
}

test "each unwoven row takes a turn" {
  expect turned("....... .oo.oo. ooooooo ooooooo .ooooo. ..ooo.. ...o...") == "A1 A3 A4"
  expect turned(".o.o. ooooo ooooo .ooo. ..o..") == "A2 B3"
  expect turned("o.o.o. .o.o.o o.o.o. .o.o.o oooooo .o.o.o") == "A5"
}

test "one turn joins two mats that each hold by themselves" {
  expect turned("o.oooo .ooooo ..o.o. ...o.o ..o.o. ...o.o") == "F1"
}

test "the largest lattice with every crossing over is turned along its diagonal" {
  expect turned(List.filled(11, "ooooooooooo").join(" ")) == "A1 B2 C3 D4 E5 F6 G7 H8 I9 J10 K11"
}

// The rest compares `mended` with a slow model that's written from the rules in README.md. It tries
// sets of turns, smallest first, and knows nothing of unwoven strips.

// Spreads out from the first row, to the strips that it lies on or to those that lie on it.
fn reaches_every_strip(lattice: Lattice, way: Pass) -> Bool {
  var rows = 1, uprights = 0
  loop {
    before = (rows, uprights)
    for at, pass in lattice.passes {
      (row, upright) = (1 << (at / lattice.width), 1 << (at % lattice.width))
      if pass == way and (rows & row) != 0 { uprights |= upright }
      if pass != way and (uprights & upright) != 0 { rows |= row }
    }

    if before == (rows, uprights) { return rows == (1 << lattice.width) - 1 and uprights == rows }
  }
}

fn model_holds(lattice: Lattice) -> Bool {
  reaches_every_strip(lattice, :over) and reaches_every_strip(lattice, :under)
}

// Sets that have a better-ranked crossing are tried before those that lack it.
fn first_that_holds(lattice: Lattice, ranked: [Size], turns: Int) -> Lattice? {
  if turns == 0 {
    return if model_holds(lattice) { lattice } else { none }
  }

  for i, at in ranked {
    if first_that_holds(lattice.turned_at(at), ranked[i + 1..], turns - 1) is some(found) {
      return found
    }
  }

  none
}

fn model(lattice: Lattice, most_turns: Int) -> Lattice? {
  middle = F64(lattice.width - 1) / 2.0
  var ranked: List<Size> = List.filled_by(lattice.passes.size, at => at)
  distance = ranked.map(at => {
    (across, down) = (F64(at % lattice.width) - middle, F64(at / lattice.width) - middle)
    (across * across + down * down).sqrt()
  })

  ranked.sort_with((one, other) => distance[one] > distance[other])
  for turns in 0..=most_turns {
    if first_that_holds(lattice, ranked, turns) is some(found) { return found }
  }

  none
}

fn expect_agreement(lattice: Lattice) {
  expect (chart_of(lattice), some(chart_of(mended(lattice))))
    == (chart_of(lattice), model(lattice, lattice.width).map(found => chart_of(found)))
}

test "mending agrees with the model on every lattice of up to four strips each way" {
  set_time_limit(120s)
  width = Width(each(2..=4))
  for overs in 0..1 << (width * width) {
    passes = List.filled_by(width * width, at => {
      if ((overs >> at) & 1) == 1 { Pass.over } else { :under }
    })

    expect_agreement(Lattice { width, passes })
  }
}

type Layer = Int where 0 <= it <= 3

// A random lattice nearly always holds. This one's strips are in layers, and only those of one
// layer are woven with each other.
fn layered(width: Width, layers: [Layer], weave: [Pass]) -> Lattice {
  passes = List.filled_by(width * width, at => {
    (row, upright) = (layers[at / width], layers[width + at % width])
    if row == upright { weave[at] } else if row > upright { Pass.over } else { :under }
  })

  Lattice { width, passes }
}

test "mending agrees with the model on the smallest board" (
  layers: [Layer; 10],
  weave: [Pass; 25],
) {
  set_time_limit(120s)
  expect_agreement(layered(5, layers, weave))
}

test "on every board the mended lattice holds, and the model agrees if two turns will do" (
  layers: [Layer; 22],
  weave: [Pass; 121],
) {
  set_time_limit(120s)
  for width in 6..=11 {
    lattice = layered(Width(width), layers, weave)
    result = mended(lattice)
    expect model_holds(result)
    expect model(lattice, 2) == if turns_between(lattice, result).size <= 2 { result } else { none }
  }
}
