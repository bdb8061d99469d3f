fn Hopper.tick_until(edit self, phase: Phase, edit kimchi: Kimchi) {
  while @phase != phase { _ = @tick(edit kimchi) }
}

test "a portion is offered only once its scale has come to rest" (seed: Int) {
  var kimchi = Kimchi(seed), hopper = Hopper(edit kimchi), fed: Grams = 0
  hopper.start_feeding(125)
  for _ in 0..feed_ticks {
    expect hopper.offer() is none
    fed += hopper.tick(edit kimchi)
  }

  expect hopper.phase == :settling and fed > 0
  while hopper.reading() != fed {
    expect hopper.offer() is none
    expect hopper.tick(edit kimchi) == 0
  }

  expect hopper.offer() == Portion { weight: fed, waited: 0 }
}

test "residue skews the scale until it's zeroed" {
  var kimchi = Kimchi(1, stickiness: 50), hopper = Hopper(edit kimchi)
  for _ in 0..drops_between_zeros {
    expect not hopper.is_due_for_zero()
    hopper.start_feeding(125)
    hopper.tick_until(:settled, edit kimchi)
    _ = hopper.discharge(edit kimchi)
    hopper.tick_until(:empty, edit kimchi)
  }

  residue = hopper.residue
  expect hopper.is_due_for_zero() and residue > 0 and hopper.reading() == residue

  hopper.start_zeroing()
  hopper.tick_until(:empty, edit kimchi)
  expect not hopper.is_due_for_zero() and hopper.residue == residue and hopper.reading() == 0
}

test "a feeder is tuned by what the scale reads, residue and all" {
  var kimchi = Kimchi(1, stickiness: 100), hopper = Hopper(edit kimchi)
  for _ in 0..3 {
    var feeder = copy hopper.feeder
    hopper.start_feeding(125)
    hopper.tick_until(:settled, edit kimchi)
    feeder.tune(125, hopper.reading())
    expect hopper.feeder.drive == feeder.drive

    _ = hopper.discharge(edit kimchi)
    hopper.tick_until(:empty, edit kimchi)
    expect hopper.reading() > 0
  }
}
