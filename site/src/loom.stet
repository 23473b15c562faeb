// Weaves a lattice in time. Each crossing has its moment, when the tip of the sliding row reaches
// the middle of an upright, and the button at that moment decides it. Times are in milliseconds.
import ./lattice { Lattice, Pass, Width }

// The time that a row takes from one upright to the next.
pub type Beat = Int where 100 <= it <= 5000

// Each row creeps up for this long, so that the player can see what it needs, and then has one beat
// at full speed before its first crossing.
const creep_time = 1200
const creep_distance = 0.8

pub type Loom {
  pub readonly lattice: Lattice,
  pub readonly given: Size,  // This many crossings were there at the start.
  pub readonly beats: List<Beat>,
  pub readonly moments: List<Int>,
  pub readonly elapsed: Int = 0,
}
  // Each crossing that's left to the player has a moment, which is a beat after the one before.
  claim @given + @moments.size == @lattice.width * @lattice.width
  claim @moments.size == @beats.size * @lattice.width
    and keeps_the_beat(@moments, @beats, @lattice.width)
  claim every later in 0..@moments.size {
    every earlier in 0..later { @moments[earlier] < @moments[later] }
  }
  // A crossing has been made exactly when its moment has come, so none is early, late or skipped.
  claim @given <= @lattice.passes.size <= @given + @moments.size
  claim every i, moment in @moments { (@given + i < @lattice.passes.size) == (moment <= @elapsed) }

spec fn keeps_the_beat(moments: [Int], beats: [Beat], width: Width) -> Bool {
  every i, moment in moments {
    previous = if i == 0 { 0 } else { moments[i - 1] }
    creep = if i % width == 0 { creep_time } else { 0 }
    beats.get(i / width) is some(beat) and moment == previous + creep + beat
  }
}

// `start` has whole rows, and there's a beat for each row that's left to weave.
pub fn Loom.new(take start: Lattice, take beats: List<Beat>) -> Loom {
  require start.passes.size + beats.size * start.width == start.width * start.width
  claim result.lattice == old start and result.given == old start.passes.size
  claim result.beats == old beats and result.elapsed == 0

  var moments = List<Int>(), time = 0
  for row, beat in beats {
    invariant moments.size == row * start.width and time == (moments.last() else 0)
    invariant keeps_the_beat(moments, beats, start.width)

    time += creep_time
    for column in 0..start.width {
      invariant moments.size == row * start.width + column
      invariant time == (moments.last() else 0) + if column == 0 { creep_time } else { 0 }

      time += beat
      moments.push(time)
    }
  }

  Loom { given: start.passes.size, lattice: start, beats, moments }
}

// Lets time pass, with the button held or not for all of it.
pub fn Loom.advance(edit self, time: u32, is_held: Bool) {
  spec before = old @lattice.passes
  claim @elapsed == old @elapsed + time and @moments == old @moments and @given == old @given
  claim @lattice.width == old @lattice.width

  // A crossing never changes once it's made, and each new one is over just if the button is held.
  claim @lattice.passes.size >= before.size and @lattice.passes[..before.size] == before
  claim every at in before.size..@lattice.passes.size { (@lattice.passes[at] == :over) == is_held }

  @elapsed += time
  while @moments.get(@lattice.passes.size - @given) is some(moment) and moment <= @elapsed {
    @lattice.passes.push(if is_held { Pass.over } else { :under })
  }
}

// The number of crossings that the player has made.
pub fn Loom.woven_count(self) -> Int { @lattice.passes.size - @given }

pub fn Loom.is_finished(self) -> Bool {
  claim result == (@lattice.passes.size == @lattice.width * @lattice.width)

  @woven_count() == @moments.size
}

// Where the sliding row's tip is: 0 at the first upright, 1 at the second, and so on. It's none
// once the lattice is finished.
pub fn Loom.tip(self) -> F64? {
  time_left = (try @moments.get(@woven_count())) - @elapsed
  beat = @beats[@woven_count() / @lattice.width]
  if time_left > beat {
    return -1.0 - creep_distance * F64(time_left - beat) / F64(creep_time)
  }

  F64(@woven_count() % @lattice.width) - F64(time_left) / F64(beat)
}
