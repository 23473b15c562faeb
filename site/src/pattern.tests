import ./charts { chart_of }

test "a checker goes over one and under one" {
  expect chart_of(Pattern.checker.woven(5, 3)) == "o.o.o .o.o. o.o.o"
}

test "a diagonal goes over two and under two, one step further right in each row" {
  expect chart_of(Pattern.diagonal.woven(7, 5)) == "oo..oo. .oo..oo ..oo..o o..oo.. oo..oo."
}

test "a diamond is centered on the pie" {
  expect chart_of(Pattern.diamond.woven(7, 7))
    == "oo...oo o..o..o ..ooo.. .oo.oo. ..ooo.. o..o..o oo...oo"
}

test "a shift moves every row to the right, or to the left if it's negative" {
  expect chart_of(Pattern.diagonal.woven(7, 2, shift: 1)) == ".oo..oo ..oo..o"
  expect chart_of(Pattern.diamond.woven(7, 2, shift: -1)) == "o...oo. ..o..oo"
}
