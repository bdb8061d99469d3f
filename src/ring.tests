const jar = Target { label: 500, aim: 505, upper: 520 }

// Two seconds, which is long enough for any hopper to empty, refill and settle.
fn Ring.rest(edit self, target: Target) {
  for _ in 0..40 { @tick(target) }
}

fn loaded_ring(seed: Int) -> Ring {
  var ring = Ring(14, Kimchi(seed))
  ring.rest(jar)
  ring
}

test "every hopper gets an uneven portion" (seed: Int) {
  ring = loaded_ring(seed)
  expect ring.hoppers.all(hopper => hopper.phase is :settled)
  expect Set.of(ring.hoppers.map(hopper => hopper.reading().units)).size > 7
  expect ring.fed == ring.held()
}

test "a fill empties the chosen hoppers, and the others grow older" (seed: Int) {
  var ring = loaded_ring(seed)
  before = ring.hoppers
  fill = ring.fill_jar(jar) else panic("nothing fits")
  expect fill.measured == fill.hoppers.sum(index => before[index].reading())
  expect ring.packed == fill.actual and ring.fed == ring.packed + ring.held()
  for index, hopper in ring.hoppers {
    if fill.hoppers.has(index) {
      expect hopper.contents == 0 and hopper.waited == 0
    } else {
      expect hopper.contents == before[index].contents and hopper.waited == 1
    }
  }

  ring.rest(jar)
  expect ring.hoppers.all(hopper => hopper.phase is :settled)
}

test "no jar is filled from hoppers that are still swinging" (seed: Int) {
  var ring = Ring(14, Kimchi(seed))
  for _ in 0..9 { ring.tick(jar) }
  expect ring.hoppers.all(hopper => hopper.phase is :settling)
  expect ring.fill_jar(Target { label: 50, aim: 505, upper: 10_000 }) is none
}
