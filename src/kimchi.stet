// How chopped kimchi behaves. All of the simulation's chance is here, and a seed repeats it.
import random
import ./target { Grams }

const min_flow = 60
const max_flow = 150

// How readily kimchi moves along a feeder, as a percentage of what the feeder is built for.
pub type Flow = Int where min_flow <= it <= max_flow

// Each step leaves about 0.05% of a portion on its hopper's walls.
pub type Stickiness = Int where 0 <= it <= 100
pub const usual_stickiness: Stickiness = 3

// The most that a hopper's walls can hold. The stickiest kimchi in the largest jars leaves about a
// thirtieth of this on average, so the limit only matters to the proof that no weight overflows.
pub const max_residue: Grams = 100_000
pub type Residue = Grams where 0 <= it <= max_residue

// More than a hopper ever holds, as hopper.stet proves.
pub const max_load: Grams = 2_000_000
pub type Load = Grams where 0 <= it <= max_load
pub type Swing = Grams where -max_load <= it <= max_load

pub type Kimchi { rng: random.Rng, stickiness: Stickiness }

pub fn Kimchi.new(seed: Int, stickiness: Stickiness = usual_stickiness) -> Kimchi {
  Kimchi { rng: random.new(seed), stickiness }
}

pub fn Kimchi.any_flow(edit self) -> Flow { @rng.between(70, 140) }

// The flow wanders as the kimchi on a pan gets wetter or drier.
pub fn Kimchi.drift(edit self, flow: Flow) -> Flow {
  (flow + @rng.between(-2, 2)).clamp(min_flow, max_flow)
}

// Returns what comes off a feeder that runs long enough for `nominal`. Now and then it's a clump.
pub fn Kimchi.pour(edit self, nominal: Load, flow: Flow) -> Grams {
  claim 0 <= result <= nominal * 4

  percent = if @rng.below(50) == 0 { @rng.between(150, 220) } else { @rng.between(70, 130) }
  (nominal * flow * percent).div(100 * 100, :up)
}

// Returns a scale's swing one tick later. It changes sides, and dies away as the brine calms.
pub fn Kimchi.slosh(edit self, swing: Swing) -> Swing {
  Grams.units(-swing.units * @rng.between(35, 70) / 100)
}

// Returns what's on a hopper's walls after `portion` has dropped out of it. A little of the portion
// stays behind, and now and then half of the old residue lets go.
pub fn Kimchi.cling(edit self, portion: Load, residue: Residue) -> Residue {
  claim result <= portion + residue

  // This rounds at random, or nothing would ever stick from a small portion.
  thousandths = @rng.between(0, portion.units * @stickiness)
  stuck = Grams.units((thousandths + @rng.below(1000)) / 1000)
  kept = if @rng.below(12) == 0 { residue.div(2, :down) } else { residue }
  min(stuck + kept, max_residue)
}

test "a swing always dies away" (seed: Int, start: Swing) {
  var kimchi = Kimchi(seed), swing: Swing = start
  for _ in 0..70 { swing = kimchi.slosh(swing) }
  expect swing == 0
}
