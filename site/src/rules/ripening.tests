test "each stage lasts for a thousand points" {
  for stage in Stage.all {
    first = Int(stage) * points_per_stage
    expect stage_at(first) == stage
    expect stage_at(min(first + points_per_stage - 1, fully_spoiled)) == stage
  }
}

test "at 22 degrees, thick gas ripens a bunch over four times as fast as clean air" {
  expect speed(0, 22) == 9
  expect speed(800, 22) == 41
  expect speed(50_000, 22) == 41
}

test "a hot spot ripens a bunch twice as fast as a cool one" {
  expect speed(400, 16) == 16
  expect speed(400, 26) == 32
}

test "ripening stops once a bunch has spoiled" {
  expect after_an_hour(3950, 800, 22) == 3991
  expect after_an_hour(3991, 800, 22) == 4000
}
