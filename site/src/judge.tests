import ./charts { lattice_of }
import ./lattice { Pass }

test "a pattern that carries on from its start has no mistakes" {
  expect mark(:checker, lattice_of("o.o .o. o.o"), 3) == Marking { shift: 0, mistakes: [] }
}

test "a wrong crossing is found where it is" {
  expect mark(:checker, lattice_of("o.o .oo o.o"), 3) == Marking { shift: 0, mistakes: [5] }
}

test "a pattern that's shifted away from its start loses nothing" {
  expect mark(:checker, lattice_of("o.o o.o .o."), 3) == Marking { shift: 1, mistakes: [] }
}

test "a wrong crossing in a shifted pattern costs just that crossing" (at: u8) {
  for pattern in Pattern.all {
    furthest = if pattern == :diamond { 3 } else { 7 }
    for shift in -furthest..=furthest {
      var lattice = pattern.woven(9, 9, shift: shift)
      wrong = 18 + Size(at) % 63
      lattice.passes[wrong] = if lattice.passes[wrong] == :over { :under } else { :over }
      expect mark(pattern, lattice, 18).mistakes == [wrong]
    }
  }
}

test "the rows have to be shifted together, so stripes don't pass for a checker" {
  expect mark(:checker, lattice_of("o.o. o.o. o.o. o.o."), 0).mistakes.size == 8
}

test "a diagonal that leans the wrong way isn't just a shifted one" {
  expect mark(:diagonal, lattice_of("oo.. o..o ..oo .oo."), 0).mistakes.size == 8
}

test "a plain diagonal never passes for a diamond whose center is off to one side" {
  var counts = List<Int>()
  for lean in [-1, 1] {
    for start in 0..4 {
      passes = List.filled_by(81, at => {
        if (start + at % 9 + lean * (at / 9)).floor_mod(4) < 2 { Pass.over } else { :under }
      })

      counts.push(mark(:diamond, Lattice { width: 9, passes }, 45).mistakes.size)
    }
  }

  // At best, it's wrong all the way down an outer upright.
  expect counts.min() == 4
}

test "with a tie, or nothing woven yet, the pattern stays where it started" {
  expect mark(:checker, lattice_of("o.o oo"), 3) == Marking { shift: 0, mistakes: [3] }
  expect mark(:diamond, lattice_of("ooo"), 3) == Marking { shift: 0, mistakes: [] }
}
