// The checkweigher stands after the chute. It weighs what really fell into a jar, and learns how
// far off the hoppers' scales are.
import ./ring { Fill, max_fill }
import ./target { Target, Grams, add_to_total }

// Each jar corrects only this fraction of the trim's error, or the aim would chase every lump.
const smoothing = 8

// Old residue can overfill a few jars by a lot. A trim that followed them below zero would make the
// next ones light.
type Trim = Grams where 0 <= it <= max_fill

pub type RejectReason = underweight | overweight

pub type Checkweigher {
  pub readonly trim: Trim = 0,             // how much the hoppers' scales overstate a jar
  pub readonly trim_label: Grams? = none,  // the label that the trim belongs to
  pub readonly passed: Size = 0,
  pub readonly underweight: Size = 0,
  pub readonly overweight: Size = 0,
  pub readonly excess: Grams = 0,  // what the passed jars really hold over their labels
}

pub fn Checkweigher.new() -> Checkweigher { Checkweigher {} }

// Starts the counts afresh, and keeps the trim.
pub fn Checkweigher.start_shift(edit self) {
  self = Checkweigher { trim: @trim, trim_label: @trim_label }
}

// The trim for a target's label, in tenths of a gram.
pub spec fn trim_of(checkweigher: Checkweigher, target: Target) -> Int {
  if checkweigher.trim_label is some(label) and label == target.label {
    checkweigher.trim.units
  } else {
    0
  }
}

pub fn Checkweigher.trim_for(self, target: Target) -> Grams {
  claim result.units == trim_of(self, target)

  if @trim_label == target.label { @trim } else { 0 }
}

// Returns `target` with its working aim in place of its aim.
pub fn Checkweigher.correct_aim(self, target: Target) -> Target {
  Target { ..target, aim: min(target.aim + @trim_for(target), target.upper) }
}

// The counts that `check` shows have taken in this one jar.
pub spec fn has_counted(
  before: Checkweigher,
  after: Checkweigher,
  fill: Fill,
  target: Target,
) -> Bool {
  passes = target.label <= fill.actual <= target.upper
  after.passed == before.passed + (if passes { 1 } else { 0 })
    and after.underweight == before.underweight + (if fill.actual < target.label { 1 } else { 0 })
    and after.overweight == before.overweight + (if fill.actual > target.upper { 1 } else { 0 })
    and after.excess.units
      == before.excess.units + (if passes { fill.actual.units - target.label.units } else { 0 })
}

// The trim now belongs to this jar's label, and has moved by an eighth of its error. That's rounded
// to the nearest 0.1 g, with halves away from zero. It stops at 0.0.
pub spec fn has_learned(
  before: Checkweigher,
  after: Checkweigher,
  fill: Fill,
  target: Target,
) -> Bool {
  error = fill.measured.units - fill.actual.units - trim_of(before, target)
  step = if error >= 0 { (error + 4) / 8 } else { -((4 - error) / 8) }
  after.trim_label == target.label and after.trim.units == max(trim_of(before, target) + step, 0)
}

// Counts a jar and learns from it. Returns why it has to be rejected, or none if it passes.
pub fn Checkweigher.weigh(edit self, fill: Fill, target: Target) -> RejectReason? {
  claim match result {
    none => target.label <= fill.actual <= target.upper
    some(:underweight) => fill.actual < target.label
    some(:overweight) => fill.actual > target.upper
  }

  claim has_counted(old self, self, fill, target) and has_learned(old self, self, fill, target)

  // The trim never moves away from what this jar showed, or past it, so it can't run away.
  spec before = trim_of(old self, target)
  spec overstated = fill.measured.units - fill.actual.units
  claim min(before, overstated) <= @trim.units <= max(before, overstated)

  trim = @trim_for(target)
  @trim = max(trim + (fill.measured - fill.actual - trim).div(smoothing, :half_up), 0)
  @trim_label = target.label

  if fill.actual < target.label {
    @underweight += 1
    :underweight
  } else if fill.actual > target.upper {
    @overweight += 1
    :overweight
  } else {
    @passed += 1
    add_to_total(edit @excess, fill.actual - target.label)
    none
  }
}
