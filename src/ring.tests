const jar = Target { label: 500, aim: 505, upper: 520 }

// Ticks until every hopper has settled with a portion that it keeps.
fn Ring.rest(edit self, target: Target) {
  for _ in 0..1000 {
    @tick(target)
    if @hoppers.all(hopper => hopper.phase is :settled) { return }
  }

  panic("the ring never came to rest")
}

fn loaded_ring(seed: Int) -> Ring {
  var ring = Ring(14, Kimchi(seed))
  ring.rest(jar)
  ring
}

test "every hopper gets an uneven portion" (seed: Int) {
  ring = loaded_ring(seed)
  expect ring.hoppers.all(hopper => hopper.phase is :settled)
  expect Set.of(ring.hoppers.map(hopper => hopper.reading().units)).size > 7
  expect ring.fed == ring.reworked + ring.held() + ring.stuck()
}

test "a fill empties the chosen hoppers, and the others grow older" (seed: Int) {
  var ring = loaded_ring(seed)
  before = ring.hoppers
  fill = ring.fill_jar(jar) else panic("nothing fits")
  expect fill.measured == fill.hoppers.sum(index => before[index].reading())
  expect ring.packed == fill.actual
    and ring.fed == ring.packed + ring.reworked + ring.held() + ring.stuck()
  for index, hopper in ring.hoppers {
    if fill.hoppers.has(index) {
      expect hopper.contents == 0 and hopper.waited == 0
    } else {
      expect hopper.contents == before[index].contents and hopper.waited == 1
    }
  }

  ring.rest(jar)
  expect ring.hoppers.all(hopper => hopper.phase is :settled)
}

test "no jar is filled from hoppers that are still swinging" (seed: Int) {
  var ring = Ring(14, Kimchi(seed))
  for _ in 0..9 { ring.tick(jar) }
  expect ring.hoppers.all(hopper => hopper.phase is :settling)
  expect ring.fill_jar(Target { label: 50, aim: 505, upper: 10_000 }) is none
}

test "every hopper keeps being used, and its feeder finds its own goal" (seed: u8) {
  var ring = loaded_ring(seed), new_portions = List.filled(14, List<Grams>())
  for round in 0..600 {
    if ring.fill_jar(jar) is none { ring.break_jam(jar) }
    ring.rest(jar)
    for index, hopper in ring.hoppers {
      if round >= 100 and hopper.waited == 0 { new_portions[index].push(hopper.reading()) }
    }
  }

  for index, portions in new_portions {
    expect portions.size > 50
    goal = feed_goal(ideal_portion(jar), index)
    expect (portions.sum().div(portions.size, :half_even) - goal).abs() * 10 < goal
  }
}

test "after a change to larger jars, light portions are topped up" (seed: Int) {
  var ring = loaded_ring(seed)
  before = ring.hoppers
  larger = Target { label: 5000, aim: 5000, upper: 5200 }
  for _ in 0..10 { ring.tick(larger) }
  for index, hopper in ring.hoppers { expect hopper.contents > before[index].contents + 300 }
}

test "after a change to smaller jars, heavy portions go to rework" (seed: Int) {
  var ring = loaded_ring(seed)
  fed = ring.fed
  ring.tick(Target { label: 100, aim: 100, upper: 110 })
  expect ring.reworked + ring.stuck() == fed and ring.packed == 0
}

test "a portion that's passed over 30 times goes to rework" {
  var ring = loaded_ring(1)
  for _ in 1..max_wait { ring.hoppers[3].pass_over() }
  ring.tick(jar)
  expect ring.hoppers[3].phase == :settled

  ring.hoppers[3].pass_over()
  ring.tick(jar)
  expect ring.hoppers[3].phase == :discharging
}
