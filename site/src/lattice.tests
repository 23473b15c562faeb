import ./charts { lattice_of }

test "the strip on top is the one that the pass says" {
  lattice = lattice_of("o.. oo. ...")
  expect lattice.lies_on(:row(1), :upright(0)) and not lattice.lies_on(:upright(0), :row(1))
  expect lattice.lies_on(:upright(1), :row(0)) and not lattice.lies_on(:row(0), :upright(1))
}

test "strips that don't cross don't lie on each other" {
  lattice = lattice_of("o.. o")
  expect not lattice.lies_on(:row(0), :row(1))
  expect not lattice.lies_on(:upright(0), :upright(1))
  expect not lattice.lies_on(:row(1), :upright(1)) and not lattice.lies_on(:upright(1), :row(1))
  expect lattice.pass_at(0, 3) is none
}

test "uprights have letters, and rows have numbers" {
  expect lattice_of("o. .o").strips().map(strip => strip.label()) == ["A", "B", "1", "2"]
}
