import ./target { usual_target }

// Ticks until every hopper has settled with a portion that it keeps.
fn Ring.rest(edit self, target: Target) {
  for _ in 0..1000 {
    @tick(target)
    if @hoppers.all(hopper => hopper.phase is :settled) { return }
  }

  panic("the ring never came to rest")
}

fn loaded_ring(seed: Int) -> Ring {
  var ring = Ring(14, Kimchi(seed))
  ring.rest(usual_target)
  ring
}

test "every hopper gets an uneven portion" (seed: Int) {
  ring = loaded_ring(seed)
  expect ring.hoppers.all(hopper => hopper.phase is :settled)
  expect Set.of(ring.hoppers.map(hopper => hopper.reading().units)).size > 7
  expect ring.fed == ring.reworked + ring.held() + ring.stuck()
}

test "a fill empties the chosen hoppers, and the others grow older" (seed: Int) {
  var ring = loaded_ring(seed)
  before = ring.hoppers
  fill = ring.fill_jar(usual_target) else panic("nothing fits")
  expect fill.measured == fill.hoppers.sum(index => before[index].reading())
  expect ring.packed == fill.actual
    and ring.fed == ring.packed + ring.reworked + ring.held() + ring.stuck()
  for index, hopper in ring.hoppers {
    if fill.hoppers.has(index) {
      expect hopper.contents == 0 and hopper.waited == 0
    } else {
      expect hopper.contents == before[index].contents and hopper.waited == 1
    }
  }

  ring.rest(usual_target)
  expect ring.hoppers.all(hopper => hopper.phase is :settled)
}

test "no jar is filled from hoppers that are still swinging" (seed: Int) {
  var ring = Ring(14, Kimchi(seed))
  for _ in 0..9 { ring.tick(usual_target) }
  expect ring.hoppers.all(hopper => hopper.phase is :settling)
  expect ring.fill_jar(Target { label: 50, aim: 505, upper: 10_000 }) is none
}

test "every hopper keeps being used, and its feeder finds its own goal" (seed: u8) {
  var ring = loaded_ring(seed), new_portions = List.filled(14, List<Grams>())
  for round in 0..600 {
    if ring.fill_jar(usual_target) is none { ring.break_jam(usual_target) }
    ring.rest(usual_target)
    for index, hopper in ring.hoppers {
      if round >= 100 and hopper.waited == 0 { new_portions[index].push(hopper.reading()) }
    }
  }

  for index, portions in new_portions {
    expect portions.size > 50
    goal = feed_goal(ideal_portion(usual_target), index)
    expect (portions.sum().div(portions.size, :half_even) - goal).abs() * 10 < goal
  }
}

test "after a change to larger jars, light portions are topped up" (seed: Int) {
  var ring = loaded_ring(seed)
  before = ring.hoppers
  larger = Target { label: 5000, aim: 5000, upper: 5200 }
  for _ in 0..10 { ring.tick(larger) }
  for index, hopper in ring.hoppers { expect hopper.contents > before[index].contents + 300 }
}

test "after a change to smaller jars, heavy portions go to rework" (seed: Int) {
  var ring = loaded_ring(seed)
  fed = ring.fed
  ring.tick(Target { label: 100, aim: 100, upper: 110 })
  expect ring.reworked + ring.stuck() == fed and ring.packed == 0
}

test "a portion that's passed over 30 times goes to rework" {
  var ring = loaded_ring(1)
  for _ in 0..29 { ring.hoppers[3].pass_over() }
  ring.tick(usual_target)
  expect ring.hoppers[3].phase == :settled

  ring.hoppers[3].pass_over()
  ring.tick(usual_target)
  expect ring.hoppers[3].phase == :discharging
}

test "feeders aim for 70% to 130% of a quarter of the aim" {
  var ring = Ring(8, Kimchi(1))
  ring.tick(Target { label: 390, aim: 400, upper: 420 })
  expect ring.hoppers.map(hopper => hopper.goal) == [70, 100, 130, 85, 115, 70, 100, 130]
}

test "a portion is kept from 40% of the ideal up to twice the ideal" (seed: Int) {
  hopper = loaded_ring(seed).hoppers[0]
  largest_ideal = (hopper.reading() * 100).div(40, :down)
  expect care_for(hopper, largest_ideal, may_zero: true) == :leave
  expect care_for(hopper, largest_ideal + 0.1, may_zero: true) == :feed

  smallest_ideal = hopper.reading().div(2, :up)
  expect care_for(hopper, smallest_ideal, may_zero: true) == :leave
  expect care_for(hopper, smallest_ideal - 0.1, may_zero: true) == :rework
}

test "a jam is broken by topping up the lightest of the oldest portions to the aim" (seed: Int) {
  var ring = loaded_ring(seed)
  oldest: List<Size> = [2, 5, 9]
  for index in oldest { ring.hoppers[index].pass_over() }
  before = ring.hoppers

  // Every other portion weighs more than the 10 g that these three lack.
  aim = oldest.sum(index => before[index].reading()) + 10
  ring.break_jam(Target { label: aim - 5, aim, upper: aim + 5 })
  lightest = oldest.min_by(index => before[index].reading()) else panic("no portions")
  for index, hopper in ring.hoppers {
    expect hopper.phase == if index == lightest { :feeding } else { :settled }
  }

  expect ring.hoppers[lightest].goal == before[lightest].reading() + 10

  // While that one is on its way, there's no jam to break.
  ring.break_jam(usual_target)
  expect ring.hoppers.count(hopper => hopper.phase is :feeding) == 1
}

test "a jam's portion goes to rework as it is, if a top-up would make it too heavy" {
  // These weigh 95.4 g to 150.7 g. The first two lack 60.6 g, and 95.4 + 60.6 is over half the aim.
  smaller = Target { label: 300, aim: 303, upper: 312 }
  var ring = Ring(8, Kimchi(321))
  ring.rest(usual_target)
  ring.rest(smaller)
  before = ring

  ring.break_jam(smaller)
  expect ring.hoppers[0].phase == :discharging
    and ring.hoppers[1..].all(hopper => hopper.phase is :settled)
  expect ring.reworked - before.reworked == before.hoppers[0].load() - ring.hoppers[0].residue
}
