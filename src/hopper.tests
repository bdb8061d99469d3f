test "a portion is offered only once its scale has come to rest" (seed: Int) {
  var kimchi = Kimchi(seed), hopper = Hopper(edit kimchi), fed: Grams = 0
  hopper.start_feeding(125)
  for _ in 0..feed_ticks {
    expect hopper.offer() is none
    fed += hopper.tick(edit kimchi)
  }

  expect hopper.phase == :settling and fed > 0
  while hopper.reading() != fed {
    expect hopper.offer() is none
    expect hopper.tick(edit kimchi) == 0
  }

  expect hopper.offer() == Portion { weight: fed, waited: 0 }
}
