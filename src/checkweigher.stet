// The scale after the chute, which weighs what really fell into a jar.
import ./ring { Fill }
import ./target { Target, Grams, add_to_total }

pub type RejectReason = underweight | overweight

pub type Checkweigher {
  pub readonly passed: Size = 0,
  pub readonly underweight: Size = 0,
  pub readonly overweight: Size = 0,
  pub readonly excess: Grams = 0,  // what the passed jars really hold over their labels
}

pub fn Checkweigher.new() -> Checkweigher { Checkweigher {} }

pub fn Checkweigher.rejected(self) -> Size { @underweight + @overweight }

// Counts a jar, and returns why it has to be rejected, or none if it passes.
pub fn Checkweigher.weigh(edit self, fill: Fill, target: Target) -> RejectReason? {
  if fill.actual < target.label {
    @underweight += 1
    :underweight
  } else if fill.actual > target.upper {
    @overweight += 1
    :overweight
  } else {
    @passed += 1
    add_to_total(edit @excess, fill.actual - target.label)
    none
  }
}
