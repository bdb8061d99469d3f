// Chooses which portions go into a jar.
import ./target { Grams, Target }
import ./kimchi { max_load }

pub const min_portion: Grams = 5
pub const max_wait = 30

// How many jars were filled without a portion.
pub type Wait = Int where 0 <= it <= max_wait

// A weighed portion that's on offer.
pub data Portion { weight: Grams, waited: Wait } where min_portion <= weight <= max_load * 3

// Each jar that a portion has waited for makes up for a tenth of a gram's distance from the aim.
fn Portion.credit(self) -> Grams { Grams.units(@waited) }

// A combination's cost is its distance from the aim, less its portions' credit.
pub data Combination { hoppers: List<Size>, total: Grams, cost: Grams }

// The claims below count in tenths of a gram.
pub spec fn weight_at(offers: [Portion?], hopper: Int) -> Int {
  if 0 <= hopper < offers.size and offers[hopper] is some(portion) {
    portion.weight.units
  } else {
    0
  }
}

pub spec fn wait_at(offers: [Portion?], hopper: Int) -> Int {
  if 0 <= hopper < offers.size and offers[hopper] is some(portion) { portion.waited } else { 0 }
}

pub spec fn total_of(offers: [Portion?], hoppers: [Size]) -> Int {
  hoppers.sum(hopper => weight_at(offers, hopper))
}

pub spec fn wait_of(offers: [Portion?], hoppers: [Size]) -> Int {
  hoppers.sum(hopper => wait_at(offers, hopper))
}

pub spec fn cost_of(offers: [Portion?], hoppers: [Size], target: Target) -> Int {
  (total_of(offers, hoppers) - target.aim.units).abs() - wait_of(offers, hoppers)
}

// The hoppers are among the first `count`, each has an offer, and none is listed twice.
pub spec fn is_choice(offers: [Portion?], hoppers: [Size], count: Int) -> Bool {
  (every hopper in hoppers {
    hopper < count and hopper < offers.size and offers[hopper] is not none
  })
    and every i in 0..hoppers.size {
      every j in 0..i { hoppers[j] < hoppers[i] }
    }
}

pub spec fn fits(offers: [Portion?], hoppers: [Size], target: Target) -> Bool {
  is_choice(offers, hoppers, offers.size)
    and target.label.units <= total_of(offers, hoppers) <= target.upper.units
}

// Returns the combination with the lowest cost among those within the target's limits. `offers`
// has an item for each hopper, which is none if the hopper has nothing to offer.
pub fn best(offers: [Portion?], target: Target) -> Combination? {
  claim if result is some(found) {
    fits(offers, found.hoppers, target) and found.total.units == total_of(offers, found.hoppers)
  }

  // If any combination fits, one is found, and it's at least as good.
  claim every rival: List<Size> {
    if fits(offers, rival, target) {
      result is some(found)
        and cost_of(offers, found.hoppers, target) <= cost_of(offers, rival, target)
    }
  }

  search(offers, offers.size, target, total: 0, credit: 0, cost_to_beat: none)
}

// Completes a combination from the first `count` hoppers. `total` and `credit` come from the later
// hoppers that are already in it, which the caller adds to the result's list.
// allow(deep-input): It goes one level deeper for each hopper, and a ring has at most 24.
fn search(
  offers: [Portion?],
  count: Size,
  target: Target,
  total: Grams,
  credit: Grams,
  cost_to_beat: Grams?,
) -> Combination? {
  require count <= offers.size
  proved require 0 <= credit <= total <= max_load * 4
  claim terminates
  claim if result is some(found) {
    is_choice(offers, found.hoppers, count)
      and found.total.units == total.units + total_of(offers, found.hoppers)
      and target.label <= found.total <= target.upper
      and found.cost.units
        == (found.total.units - target.aim.units).abs()
          - credit.units
          - wait_of(offers, found.hoppers)
      and (if cost_to_beat is some(limit) { found.cost < limit })
  }

  claim every rival: List<Size> {
    spec rival_total = total.units + total_of(offers, rival)
    spec rival_cost = (rival_total - target.aim.units).abs() - credit.units - wait_of(offers, rival)
    if is_choice(offers, rival, count) and target.label.units <= rival_total <= target.upper.units {
      (result?.cost else cost_to_beat) is some(lowest) and lowest.units <= rival_cost
    }
  }

  // A portion always weighs more than its credit, so adding one past the aim can't help.
  if count == 0 or total >= target.aim {
    if total < target.label or total > target.upper { return none }
    cost = (total - target.aim).abs() - credit
    if cost_to_beat is some(limit) and cost >= limit { return none }
    return Combination { hoppers: [], total, cost }
  }

  hopper = count - 1
  without = search(offers, hopper, target, total, credit, cost_to_beat)
  portion = offers[hopper] else return without
  var better = search(
    offers,
    hopper,
    target,
    total + portion.weight,
    credit + portion.credit(),
    without?.cost else cost_to_beat,
  ) else return without

  better.hoppers.push(hopper)
  better
}
