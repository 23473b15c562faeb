// How long each step takes, from the last crossing to the verdict.

// game.stet stays in each phase for this long, which is a little longer than its animation.
pub const lifting = 1800ms
pub const lifting_and_falling = 2800ms
pub const carrying = 1100ms
pub const crimping = 1100ms
pub const baking = 2600ms

// The rest are the animations' times, in milliseconds. stage.stet hands them to the style sheets.

// The lift waits for the last row to reach its place.
pub const lift_start = 600
pub const lift_time = 700

// A loose strip hangs on until the lattice is nearly up, and falls just after the one before it.
pub const fall_start = 1100
pub const fall_time = 1200

pub fn fall_start_of(position: Int) -> Int { fall_start + 40 * position }

pub const carry_time = 1000

// The rim is pressed on one crimp after another.
pub const crimp_time = 250

pub fn crimp_start_of(crimp: Int) -> Int { 10 * crimp }

pub const browning_time = 2400
