import ./charts { chart_of, lattice_of }

// Frames come every 100 ms up to 1700, and the first crossing is at 1750.
fn just_before_a_crossing(is_held: Bool) -> Weaver {
  var weaver = Weaver(Loom(lattice_of("o."), [550]))
  if is_held { weaver.press(:pointer(1), 0) }
  weaver.start()
  for now in 0..=1700 by 100 { weaver.catch_up(now) }
  weaver
}

test "a press between two frames counts just if it comes before the crossing" {
  for (time, chart) in [(1749, "o. o"), (1751, "o. .")] {
    var weaver = just_before_a_crossing(false)
    weaver.press(:pointer(1), time)
    weaver.catch_up(1800)
    expect chart_of(weaver.loom.lattice) == chart
  }
}

test "a release between two frames counts just if it comes before the crossing" {
  for (time, chart) in [(1749, "o. ."), (1751, "o. o")] {
    var weaver = just_before_a_crossing(true)
    weaver.release(:pointer(1), time)
    weaver.catch_up(1800)
    expect chart_of(weaver.loom.lattice) == chart
  }
}

test "an event that's stamped before the latest frame doesn't make time count twice" {
  var weaver = just_before_a_crossing(false)
  weaver.press(:pointer(1), 1640)
  weaver.catch_up(1740)
  expect weaver.is_held() and chart_of(weaver.loom.lattice) == "o."
}
