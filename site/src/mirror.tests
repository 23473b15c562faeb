import ./charts { chart_of, heart, lattice_of }

test "at seven strips, B3's twin is F3, and D3 is its own" {
  lattice = lattice_of(heart)
  expect [15, 19, 17].map(at => lattice.crossing_label(twin(lattice, Size(at))))
    == ["F3", "B3", "D3"]
}

test "mirroring keeps the left half and the middle upright" {
  expect chart_of(mirrored(lattice_of("oo. .oo ..o"))) == "ooo .o. ..."
  expect chart_of(mirrored(lattice_of("o... .ooo oo.. ..oo"))) == "o..o .oo. oooo ...."
}

test "a crossing is turned with its twin, from either side, and one in the middle is turned once" {
  lattice = lattice_of("... ... ...")
  expect [3, 4, 5].map(at => chart_of(turned_with_twin(lattice, Size(at))))
    == ["... o.o ...", "... .o. ...", "... o.o ..."]
}
