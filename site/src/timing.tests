import ./dish { crimp_count }

test "no phase ends before its animation does, even for the last strip of the widest pie" {
  expect lift_start + lift_time <= lifting.ms()
  expect fall_start_of(10) + fall_time <= lifting_and_falling.ms()
  expect carry_time <= carrying.ms()
  expect crimp_start_of(crimp_count - 1) + crimp_time <= crimping.ms()
  expect browning_time <= baking.ms()
}
