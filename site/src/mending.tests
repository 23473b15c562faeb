import ./charts { all_over, chart_of, lattice_of }
import ./lattice { Pass, Width }

fn turned(chart: Str) -> Text {
  lattice = lattice_of(chart)
  turns_between(lattice, mended(lattice)).map(at => lattice.crossing_label(at)).join(" ")
}

test "a lattice that holds is left alone" { expect turned("o.o .o. o.o") == "" }

test "a solid diamond wants one crossing" {
  expect turned("...o... ..ooo.. .ooooo. ooooooo .ooooo. ..ooo.. ...o...") == "D4"
}

test "each unwoven row takes a turn" {
  expect turned("....... .oo.oo. ooooooo ooooooo .ooooo. ..ooo.. ...o...") == "A1 A3 A4"
  expect turned(".o.o. ooooo ooooo .ooo. ..o..") == "A2 B3"
  expect turned("o.o.o. .o.o.o o.o.o. .o.o.o oooooo .o.o.o") == "A5"
}

test "one turn joins two mats that each hold by themselves" {
  expect turned("o.oooo .ooooo ..o.o. ...o.o ..o.o. ...o.o") == "F1"
}

test "the largest lattice with every crossing over is turned along its diagonal" {
  expect turned(all_over(11)) == "A1 B2 C3 D4 E5 F6 G7 H8 I9 J10 K11"
}

fn turned_in_mirror(chart: Str) -> Text? {
  lattice = lattice_of(chart)
  turns = turns_between(lattice, try mended_in_mirror(lattice))
  turns.map(at => lattice.crossing_label(at)).join(" ")
}

test "a mirrored lattice is mended down its middle, or by twins, if that takes no more turns" {
  expect turned_in_mirror("....... .oo.oo. ooooooo ooooooo .ooooo. ..ooo.. ...o...") == "D1 D3 D4"
  expect turned_in_mirror(".oooo. ..oo.. .o..o. ..oo.. .o..o. ......") == "A6 F6"
  expect turned_in_mirror("o.o .o. o.o") == ""
}

test "but not if twins would take more" {
  expect turned_in_mirror("oooooo .o..o. o.oo.o .o..o. o.oo.o .o..o.") is none
  expect turned_in_mirror(all_over(11)) is none
}

// The rest compares `mended` with a slow model that's written from the rules in README.md. It tries
// sets of turns, smallest first, and knows nothing of unwoven strips.

// Spreads out from the first row, to the strips that it lies on or to those that lie on it.
fn reaches_every_strip(lattice: Lattice, way: Pass) -> Bool {
  var rows = 1, uprights = 0
  loop {
    before = (rows, uprights)
    for at, pass in lattice.passes {
      (row, upright) = (1 << (at / lattice.width), 1 << (at % lattice.width))
      if pass == way and (rows & row) != 0 { uprights |= upright }
      if pass != way and (uprights & upright) != 0 { rows |= row }
    }

    if before == (rows, uprights) { return rows == (1 << lattice.width) - 1 and uprights == rows }
  }
}

fn model_holds(lattice: Lattice) -> Bool {
  reaches_every_strip(lattice, :over) and reaches_every_strip(lattice, :under)
}

// Sets that have a better-ranked crossing are tried before those that lack it.
fn first_that_holds(lattice: Lattice, ranked: [Size], turns: Int) -> Lattice? {
  if turns == 0 {
    return if model_holds(lattice) { lattice } else { none }
  }

  for i, at in ranked {
    if first_that_holds(lattice.turned_at(at), ranked[i + 1..], turns - 1) is some(found) {
      return found
    }
  }

  none
}

fn model_ranking(lattice: Lattice) -> List<Size> {
  middle = F64(lattice.width - 1) / 2.0
  var ranked: List<Size> = List.filled_by(lattice.passes.size, at => at)
  distance = ranked.map(at => {
    (across, down) = (F64(at % lattice.width) - middle, F64(at / lattice.width) - middle)
    (across * across + down * down).sqrt()
  })

  ranked.sort_with((one, other) => distance[one] > distance[other])
  ranked
}

fn model(lattice: Lattice, most_turns: Int) -> Lattice? {
  ranked = model_ranking(lattice)
  for turns in 0..=most_turns {
    if first_that_holds(lattice, ranked, turns) is some(found) { return found }
  }

  none
}

fn expect_agreement(lattice: Lattice) {
  expect (chart_of(lattice), some(chart_of(mended(lattice))))
    == (chart_of(lattice), model(lattice, lattice.width).map(found => chart_of(found)))
}

test "mending agrees with the model on every lattice of up to four strips each way" {
  set_time_limit(120s)
  width = Width(each(2..=4))
  for overs in 0..1 << (width * width) {
    passes = List.filled_by(width * width, at => {
      if ((overs >> at) & 1) == 1 { Pass.over } else { :under }
    })

    expect_agreement(Lattice { width, passes })
  }
}

type Layer = Int where 0 <= it <= 3

// A random lattice nearly always holds. This one's strips are in layers, and only those of one
// layer are woven with each other.
fn layered(width: Width, layers: [Layer], weave: [Pass]) -> Lattice {
  passes = List.filled_by(width * width, at => {
    (row, upright) = (layers[at / width], layers[width + at % width])
    if row == upright { weave[at] } else if row > upright { Pass.over } else { :under }
  })

  Lattice { width, passes }
}

test "mending agrees with the model on the smallest board" (
  layers: [Layer; 10],
  weave: [Pass; 25],
) {
  set_time_limit(120s)
  expect_agreement(layered(5, layers, weave))
}

test "on every board the mended lattice holds, and the model agrees if two turns will do" (
  layers: [Layer; 22],
  weave: [Pass; 121],
) {
  set_time_limit(120s)
  for width in 6..=11 {
    lattice = layered(Width(width), layers, weave)
    result = mended(lattice)
    expect model_holds(result)
    expect model(lattice, 2) == if turns_between(lattice, result).size <= 2 { result } else { none }
  }
}

// With Mirror on, the model tries only sets that have each of their crossings' twins.
fn first_in_mirror(lattice: Lattice, ranked: [Size], turns: Int) -> Lattice? {
  if turns <= 0 {
    return if turns == 0 and model_holds(lattice) { lattice } else { none }
  }

  for i, at in ranked {
    across = lattice.width - 1 - 2 * (at % lattice.width)
    if across < 0 { continue }
    one = lattice.turned_at(at)
    found = if across == 0 {
      first_in_mirror(one, ranked[i + 1..], turns - 1)
    } else {
      first_in_mirror(one.turned_at(at + across), ranked[i + 1..], turns - 2)
    }

    if found is not none { return found }
  }

  none
}

fn expect_agreement_in_mirror(lattice: Lattice, most_turns: Int) {
  fewest = turns_between(lattice, mended(lattice)).size
  if fewest > most_turns { return }
  expected = first_in_mirror(lattice, model_ranking(lattice), fewest)
  expect (chart_of(lattice), mended_in_mirror(lattice).map(found => chart_of(found)))
    == (chart_of(lattice), expected.map(found => chart_of(found)))
}

test "mending in the mirror agrees with the model on every mirrored lattice up to the smallest board" {
  set_time_limit(120s)
  width = Width(each(2..=5))
  half = (width + 1) / 2
  for overs in 0..1 << (width * half) {
    passes = List.filled_by(width * width, at => {
      bit = at / width * half + min(at % width, width - 1 - at % width)
      if ((overs >> bit) & 1) == 1 { Pass.over } else { :under }
    })

    expect_agreement_in_mirror(Lattice { width, passes }, width)
  }
}

test "and on larger boards, though from nine strips up only if four turns will do" (
  layers: [Layer; 22],
  weave: [Pass; 121],
) {
  set_time_limit(120s)
  for width in 6..=11 {
    lattice = mirror.mirrored(layered(Width(width), layers, weave))
    expect_agreement_in_mirror(lattice, if width < 9 { width } else { 4 })
  }
}

// These take too many turns for the model, but each pair of twins is sure to be needed.
test "unwoven uprights are mended in the mirror, unless there are more unwoven rows than pairs" (
  sides: [Pass?; 6],
  weave: [Pass; 121],
) {
  set_time_limit(120s)
  for width in 9..=11 {
    passes = List.filled_by(width * width, at => {
      if at % width == 0 { Pass.under } else { sides[min(at % width, 5)] else weave[at] }
    })

    lattice = mirror.mirrored(Lattice { width: Width(width), passes })
    unwoven = count_unwoven(lattice)
    pairs = (unwoven.uprights + 1) / 2
    found = mended_in_mirror(lattice)
    expect (found is some(mend) and model_holds(mend)) == (unwoven.rows <= pairs)
  }
}
