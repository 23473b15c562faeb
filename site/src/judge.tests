import ./charts { drawing_of, heart, lattice_of }
import ./lattice { Pass }

fn unslipped(shift: Int, mistakes: List<Size>) -> Marking {
  Marking { reading: Reading { shift }, mistakes }
}

test "a pattern that carries on from its start has no mistakes" {
  expect mark(:checker, lattice_of("o.o .o. o.o"), 3) == unslipped(0, [])
}

test "a wrong crossing is found where it is" {
  expect mark(:checker, lattice_of("o.o .oo o.o"), 3) == unslipped(0, [5])
}

test "a pattern that's shifted away from its start loses nothing" {
  expect mark(:checker, lattice_of("o.o o.o .o."), 3) == unslipped(1, [])
}

test "a wrong crossing in a shifted pattern costs just that crossing" (at: u8) {
  for pattern in [Pattern.checker, :diagonal, :diamond] {
    furthest = if pattern == :diamond { 3 } else { 7 }
    for shift in -furthest..=furthest {
      var lattice = pattern.woven(9, 9, shift: shift)
      wrong = 18 + Size(at) % 63
      lattice.passes[wrong] = if lattice.passes[wrong] == :over { :under } else { :over }
      marking = mark(pattern, lattice, 18)
      expect marking.mistakes == [wrong] and marking.marks_lost() == 1
    }
  }
}

test "only one slip is forgiven, so stripes don't pass for a checker" {
  marking = mark(:checker, lattice_of("o.o. o.o. o.o. o.o."), 0)
  expect marking.mistakes == [4, 5, 6, 7] and marking.marks_lost() == 6
}

test "a diagonal that leans the wrong way isn't just a shifted one" {
  expect mark(:diagonal, lattice_of("oo.. o..o ..oo .oo."), 0).marks_lost() == 8
}

test "a plain diagonal never passes for a diamond whose center is off to one side" {
  var counts = List<Int>()
  for lean in [-1, 1] {
    for start in 0..4 {
      passes = List.filled_by(81, at => {
        if (start + at % 9 + lean * (at / 9)).floor_mod(4) < 2 { Pass.over } else { :under }
      })

      counts.push(mark(:diamond, Lattice { width: 9, passes }, 45).marks_lost())
    }
  }

  // At best, it's wrong all the way down an outer upright.
  expect counts.min() == 4
}

test "with a tie, or nothing woven yet, the pattern stays where it started" {
  expect mark(:checker, lattice_of("o.o oo"), 3) == unslipped(0, [3])
  expect mark(:diamond, lattice_of("ooo"), 3) == unslipped(0, [])
}

test "a checker's slip could be to either side, so it's to the right" {
  expect mark(:checker, lattice_of("o.o. .o.o o.o. o.o."), 4).reading
    == Reading { shift: 0, slip: Slip { row: 3, side: :right } }
}

test "a diagonal can slip on from two strips to the right, though three is told as one to the left" {
  expect mark(:diagonal, lattice_of("oo..oo o..oo. oo..oo ..oo.."), 6).reading
    == Reading { shift: 2, slip: Slip { row: 3, side: :right } }
}

fn against_heart(rows: Str) -> Marking {
  mark(:drawn(drawing_of(heart)), lattice_of("o...... .oo.oo. {rows}"), 14)
}

test "what's shifted off one edge of a drawing comes back at the other" {
  expect against_heart("oo.oooo oo.oooo o..oooo ....ooo .....o.") == unslipped(2, [])
  expect against_heart("oooooo. oooooo. ooooo.. .ooo... ..o....") == unslipped(-1, [])
}

test "a drawing can slip" {
  expect against_heart(".oooooo .oooooo ..ooooo ...ooo. ....o..")
    == Marking { reading: Reading { shift: 0, slip: Slip { row: 4, side: :right } }, mistakes: [] }
}

test "a drawing that's half way round is told as being to the right" {
  drawing = drawing_of("o..... oo.... ooo... oooo.. o.o... oo.o..")
  expect mark(:drawn(drawing), lattice_of("o..... oo.... ...ooo o..ooo"), 12) == unslipped(3, [])
}
