const jar = Target { label: 500, aim: 505, upper: 520 }

// Two seconds, which is long enough for any hopper to empty, refill and settle.
fn Ring.rest(edit self, target: Target) {
  for _ in 0..40 { @tick(target) }
}

fn loaded_ring(seed: Int) -> Ring {
  var ring = Ring(14, Kimchi(seed))
  ring.rest(jar)
  ring
}

test "every hopper gets an uneven portion" (seed: Int) {
  ring = loaded_ring(seed)
  expect ring.hoppers.all(hopper => hopper.phase is :settled)
  expect Set.of(ring.hoppers.map(hopper => hopper.reading().units)).size > 7
  expect ring.fed == ring.held()
}
