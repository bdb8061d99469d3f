// The whole machine. It moves only by `tick`, so the same seed and commands give the same run.
import ./ring { Ring }
import ./target { Target }

pub const tick_time = 50ms

pub type Weigher { pub readonly ring: Ring, pub target: Target? = none }

pub fn Weigher.new(take ring: Ring) -> Weigher { Weigher { ring } }

// The machine stands still until it has a target.
pub fn Weigher.tick(edit self) {
  if @target is some(target) { @ring.tick(target) }
}
