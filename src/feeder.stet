// The vibrating pan above a hopper, which learns how long to run from what its portions weigh.
import ./kimchi { Flow, Kimchi, max_load }
import ./target { Grams }

// How long a feeder runs, in thousandths of the time that it would need at its nominal flow.
const nominal_drive = 1000
const min_drive = 400
const max_drive = 2500

// Each portion corrects only this fraction of its error, or the feeder would chase every clump.
const smoothing = 8

pub type Drive = Int where min_drive <= it <= max_drive

pub type Feeder {
  pub readonly drive: Drive = nominal_drive,
  flow: Flow,  // which the machine can't see
}

pub fn Feeder.new(edit kimchi: Kimchi) -> Feeder { Feeder { flow: kimchi.any_flow() } }

pub fn Feeder.drive_percent(self) -> Int { @drive * 100 / nominal_drive }

// Tries to deliver `wanted`, and returns what really came off the pan.
pub fn Feeder.run(edit self, wanted: Grams, edit kimchi: Kimchi) -> Grams {
  require 0 <= wanted <= max_load.div(3, :down)
  claim 0 <= result <= wanted * 12

  @flow = kimchi.drift(@flow)
  kimchi.pour((wanted * @drive).div(nominal_drive, :up), @flow)
}

// Runs longer after a light portion, and shorter after a heavy one, as far as the feeder can.
pub fn Feeder.tune(edit self, goal: Grams, weighed: Grams) {
  require 0 < goal <= max_load, -max_load <= weighed <= max_load * 2

  correction = @drive * (goal - weighed).units / (goal.units * smoothing)
  @drive = (@drive + correction).clamp(min_drive, max_drive)
}
