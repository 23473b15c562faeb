import ./charts { chart_of, lattice_of }
import ./lattice { Lattice }
import ./loom { Beat }

// Frames come every 100 ms up to 1700, and the first crossing is at 1750.
fn just_before_a_crossing(is_held: Bool) -> Weaver {
  var weaver = Weaver(Loom(lattice_of("o."), [550]))
  if is_held { weaver.press(:finger(1), 0) }
  weaver.start()
  for now in 0..=1700 by 100 { weaver.run_frame(now) }
  weaver
}

test "a press between two frames counts just if it comes before the crossing" {
  for (time, chart) in [(1749, "o. o"), (1751, "o. .")] {
    var weaver = just_before_a_crossing(false)
    weaver.press(:finger(1), time)
    weaver.run_frame(1800)
    expect chart_of(weaver.loom.lattice) == chart
  }
}

test "a release between two frames counts just if it comes before the crossing" {
  for (time, chart) in [(1749, "o. ."), (1751, "o. o")] {
    var weaver = just_before_a_crossing(true)
    weaver.release(:finger(1), time)
    weaver.run_frame(1800)
    expect chart_of(weaver.loom.lattice) == chart
  }
}

test "an event that's stamped before the latest frame doesn't make time count twice" {
  var weaver = just_before_a_crossing(false)
  weaver.press(:finger(1), 1640)
  weaver.run_frame(1740)
  expect weaver.is_held() and chart_of(weaver.loom.lattice) == "o."
}

type Hand = left | right | space
type Event = frame | down(Hand) | up(Hand) | pause | go_on | leave

table holder_of(hand: Hand) -> Holder {
  :left  => :finger(1)
  :right => :finger(2)
  :space => :key("Space")
}

// The model counts out the milliseconds one by one, and looks at the button in each.
test "the weaver agrees with a plain model" (events: [(i8, Event); 80]) {
  var loom = Loom(Lattice { width: 26 }, List.filled(26, Beat(100)))
  loom.advance(1200, false)
  var weaver = Weaver(loom), now = 0
  weaver.start()
  weaver.run_frame(now)

  var marks = "", clock = 0, latest = 0, is_going = true, hands = Set<Hand>()
  var unseen = 0  // The loom has run for this long since the last frame.
  for (jitter, event) in events {
    // Some events are stamped before the one that they follow, and some come after a stall.
    now = latest + 60 + jitter
    if is_going and event is :frame | :down(_) | :up(_) {
      for _ in latest..now {
        if unseen == 100 { break }
        unseen += 1
        clock += 1

        // A row's crossings take 2600 ms, and then the next row creeps up for 1200 ms.
        if clock % 100 == 0 and clock % 3800 is 1..=2600 {
          marks.add(if hands.is_empty() { "." } else { "o" })
        }
      }

      latest = max(latest, now)
    }

    match event {
      :frame => weaver.run_frame(now)
      :down(hand) => {
        weaver.press(holder_of(hand), now)
        hands.add(hand)
      }
      :up(hand) => {
        weaver.release(holder_of(hand), now)
        hands.swap_remove(hand)
      }
      :pause => {
        weaver.stop()
        is_going = false
      }
      :go_on => {
        weaver.start()
        weaver.run_frame(now)
        (is_going, latest) = (true, now)
      }
      :leave => {
        weaver.let_go()
        hands.clear()
      }
    }

    if event is :frame | :go_on { unseen = 0 }
    expect chart_of(weaver.loom.lattice).replace(" ", "") == marks
    expect weaver.loom.elapsed == 1200 + clock and weaver.is_held() == not hands.is_empty()
  }
}
