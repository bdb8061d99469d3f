test "a portion corrects an eighth of its error" {
  var feeder = Feeder { flow: 100 }
  feeder.tune(100, weighed: 60)
  expect feeder.drive_percent() == 105
}

// Returns how many grams a trained feeder's average portion is from what's wanted. Tuning follows a
// drifting flow by erring, and it takes errors of eight times a change to make up for it. That lag
// isn't counted.
fn error_after_learning(seed: Int, flow: Flow) -> F64 {
  var kimchi = Kimchi(seed), feeder = Feeder { flow }, total: Grams = 0, first_flow = flow
  for round in 0..240 {
    if round == 40 { first_flow = feeder.flow }
    portion = feeder.run(125, edit kimchi)
    feeder.tune(125, portion)
    if round >= 40 { total += portion }
  }

  lag = 125 * 8 * (F64(feeder.flow) / F64(first_flow)).ln()
  ((F64(total.units) / 10 - lag) / 200 - 125).abs()
}

test "a feeder learns to deliver what's wanted, however its kimchi flows" (seed: Int, flow: Flow) {
  expect error_after_learning(seed, flow) < 3
}

test "a feeder keeps up with a flow that falls from 145 to 60" {
  expect error_after_learning(-54484, 145) < 3
}
