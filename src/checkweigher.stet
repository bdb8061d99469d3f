// The scale after the chute, which weighs what really fell into a jar, and learns how far off
// the hoppers' scales are.
import ./ring { Fill }
import ./target { Target, Grams, add_to_total }

// Each jar corrects only this fraction of the trim's error, or the aim would chase every lump.
const smoothing = 8

pub type RejectReason = underweight | overweight

pub type Checkweigher {
  pub readonly trim: Grams = 0,            // how much the hoppers' scales overstate a jar
  pub readonly trim_label: Grams? = none,  // the label that the trim belongs to
  pub readonly passed: Size = 0,
  pub readonly underweight: Size = 0,
  pub readonly overweight: Size = 0,
  pub readonly excess: Grams = 0,  // what the passed jars really hold over their labels
}

pub fn Checkweigher.new() -> Checkweigher { Checkweigher {} }

pub fn Checkweigher.rejected(self) -> Size { @underweight + @overweight }

// The trim for a target's label, in tenths of a gram.
pub spec fn trim_of(scale: Checkweigher, target: Target) -> Int {
  if scale.trim_label is some(label) and label == target.label { scale.trim.units } else { 0 }
}

pub fn Checkweigher.trim_for(self, target: Target) -> Grams {
  claim result.units == trim_of(self, target)

  if @trim_label == target.label { @trim } else { 0 }
}

// Returns `target` with its working aim in place of its aim.
pub fn Checkweigher.correct_aim(self, target: Target) -> Target {
  Target { ..target, aim: (target.aim + @trim_for(target)).clamp(target.label, target.upper) }
}

// Counts a jar and learns from it. Returns why it has to be rejected, or none if it passes.
pub fn Checkweigher.weigh(edit self, fill: Fill, target: Target) -> RejectReason? {
  trim = @trim_for(target)
  @trim = trim + (fill.measured - fill.actual - trim).div(smoothing, :half_up)
  @trim_label = target.label

  if fill.actual < target.label {
    @underweight += 1
    :underweight
  } else if fill.actual > target.upper {
    @overweight += 1
    :overweight
  } else {
    @passed += 1
    add_to_total(edit @excess, fill.actual - target.label)
    none
  }
}
