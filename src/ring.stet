// The ring of hoppers, and the books that account for all the kimchi that goes through it.
import ./combination { Portion, max_wait, min_portion }
import ./hopper { Hopper }
import ./kimchi { Kimchi, max_load, max_residue }
import ./target { Grams, Target, add_to_total }

// A jar takes about this many portions, which leaves plenty of combinations to choose from.
const portions_per_jar = 4

pub type HopperCount = Int where 8 <= it <= 24

pub type Ring {
  pub readonly hoppers: List<Hopper>,
  kimchi: Kimchi,
  // These are the books of the current shift.
  pub readonly fed: Grams = 0,  // includes what the hoppers had when the shift began
  pub readonly packed: Grams = 0,
  pub readonly reworked: Grams = 0,  // dropped into the rework bin
}
  claim 8 <= @hoppers.size <= 24

  // A portion that's too light to offer is topped up in the same tick that it settles.
  claim every hopper in @hoppers {
    if hopper.phase is :settled { hopper.reading() >= min_portion }
  }

  // Every gram that was fed is accounted for.
  claim @fed.units
    == @packed.units
      + @reworked.units
      + @hoppers.sum(hopper => hopper.contents.units + hopper.residue.units)

// All that the largest ring could hold.
pub const max_fill: Grams = (max_load + max_residue) * 24

pub data Fill {
  hoppers: List<Size>,
  measured: Grams,  // what their scales added up to
  actual: Grams,    // what really fell into the jar
} where 0 <= measured <= max_fill, 0 <= actual <= max_fill

pub fn Ring.new(size: HopperCount, take kimchi: Kimchi) -> Ring {
  var hoppers = List<Hopper>()
  for _ in 0..size { hoppers.push(Hopper(edit kimchi)) }
  Ring { hoppers, kimchi }
}

// What's loose in the hoppers.
pub fn Ring.held(self) -> Grams { @hoppers.sum(hopper => hopper.contents) }

// What's stuck to their walls.
pub fn Ring.stuck(self) -> Grams { @hoppers.sum(hopper => hopper.residue) }

// The five weights that `mass` shows add up.
pub proof fn books_balance(ring: Ring) {
  claim ring.fed == ring.packed + ring.reworked + ring.held() + ring.stuck()
}

// Opens new books. What's in the hoppers is carried over as fed, since this shift will pack it.
pub fn Ring.start_shift(edit self) {
  claim @packed == 0 and @reworked == 0 and @fed == old @fed - old @packed - old @reworked
  claim has_same_kimchi(self, old self)

  @fed = @held() + @stuck()
  @packed = 0
  @reworked = 0
}

// Whatever their books say, these rings have the same portions, and will get the same next ones.
pub spec fn has_same_kimchi(a: Ring, b: Ring) -> Bool {
  identical(a.hoppers, b.hoppers) and identical(a.kimchi, b.kimchi)
}

pub fn Ring.offers(self) -> List<Portion?> {
  claim never panics
  claim result.size == @hoppers.size
  claim every index, hopper in @hoppers { result[index] == hopper.offer() }

  @hoppers.map(hopper => hopper.offer())
}

// Empties the best combination into a jar, or returns none if none fits. This is the only way that
// kimchi gets into a jar.
pub fn Ring.fill_jar(edit self, target: Target) -> Fill? {
  spec before = old @hoppers
  spec offers = (old self).offers()
  claim if result is none { identical(self, old self) }
  claim if result is some(fill) {
    target.label <= fill.measured <= target.upper
      and fill.measured.units == fill.hoppers.sum(index => before[index].reading().units)
      and combination.is_choice(offers, fill.hoppers, before.size)
      and @packed == old @packed + fill.actual
      and @fed == old @fed
      and @reworked == old @reworked
  }

  // The hoppers that are reported were at rest, and no others lose anything.
  claim if result is some(fill) {
    @hoppers.size == before.size and every index, hopper in before {
      if fill.hoppers.has(index) {
        hopper.phase is :settled and hopper.swing == 0 and @hoppers[index].phase is :discharging
      } else {
        @hoppers[index].load() == hopper.load()
      }
    }
  }

  // Each portion that stays behind has waited for one more jar.
  claim if result is some(fill) {
    every index, hopper in before {
      spec stays = hopper.contents > 0 and not fill.hoppers.has(index)
      @hoppers[index].waited == if stays { min(hopper.waited + 1, 30) } else { 0 }
    }
  }

  // If any combination fits, the jar gets one that's at least as good.
  claim every rival: List<Size> {
    if combination.fits(offers, rival, target) {
      result is some(fill)
        and combination.cost_of(offers, fill.hoppers, target)
          <= combination.cost_of(offers, rival, target)
    }
  }

  chosen = try combination.best(@offers(), target)
  var actual: Grams = 0
  for index in 0..@hoppers.size {
    if chosen.hoppers.has(index) {
      actual += @hoppers[index].discharge(edit @kimchi)
    } else {
      @hoppers[index].pass_over()
    }
  }

  add_to_total(edit @packed, actual)
  Fill { hoppers: chosen.hoppers, measured: chosen.total, actual }
}

// Tips a jar that was just filled into the rework bin.
pub fn Ring.rework_jar(edit self, fill: Fill) {
  claim @packed == old @packed - fill.actual and @reworked == old @reworked + fill.actual
  claim identical(self, Ring { ..old self, packed: @packed, reworked: @reworked })

  add_to_total(edit @packed, -fill.actual)
  add_to_total(edit @reworked, fill.actual)
}

pub fn ideal_portion(target: Target) -> Grams { target.aim.div(portions_per_jar, :half_even) }

// Such a portion goes to rework as it settles, before a jar can get it.
pub fn is_too_heavy(weight: Grams, ideal: Grams) -> Bool { weight > ideal * 2 }

// Feeders aim for different sizes. If all portions were alike, the totals of three, four and five
// would bunch up with gaps between them, and a few heavy ones could put the aim in a gap.
const goal_percents = [70, 100, 130, 85, 115]

fn feed_goal(ideal: Grams, index: Size) -> Grams {
  (ideal * goal_percents[index % goal_percents.size]).div(100, :half_even)
}

type Care = leave | feed | rework | zero

fn care_for(hopper: Hopper, ideal: Grams, may_zero: Bool) -> Care {
  match hopper.phase {
    // A scale that's far off can't wait its turn. That happens after a change to much smaller jars.
    :empty if hopper.reading().abs() * 10 > ideal => :zero
    :empty if may_zero and hopper.is_due_for_zero() => :zero
    :empty => :feed
    :settled if is_too_heavy(hopper.reading(), ideal) or hopper.waited == max_wait => :rework
    :settled if hopper.reading() * 5 < ideal * 2 => :feed
    :settled | :feeding | :settling | :discharging | :zeroing => :leave
  }
}

spec fn is_zeroing_any(hoppers: [Hopper], count: Int) -> Bool {
  any index in 0..min(count, hoppers.size) { hoppers[index].phase is :zeroing }
}

// A hopper that has just been emptied is zeroed if its scale is far off, or if it has had six drops
// and `is_its_turn`. Otherwise it's fed. No other hopper starts zeroing.
spec fn follows_zeroing_rule(
  before: Hopper,
  after: Hopper,
  ideal: Grams,
  is_its_turn: Bool,
) -> Bool {
  if before.phase is :empty | :discharging and after.phase is not :discharging {
    is_far_off = after.reading().units.abs() * 10 > ideal.units
    after.phase
      == if is_far_off or (after.drops >= 6 and is_its_turn) { :zeroing } else { :feeding }
  } else {
    before.phase is :zeroing or after.phase is not :zeroing
  }
}

// Moves every hopper on by one tick, and keeps them supplied with portions that suit `target`.
pub fn Ring.tick(edit self, target: Target) {
  spec before = old @hoppers

  // It's a hopper's turn if none was zeroing, and none with a lower number has just started.
  spec was_zeroing = is_zeroing_any(before, before.size)
  claim @hoppers.size == before.size and every index, hopper in @hoppers {
    spec is_its_turn = not was_zeroing and not is_zeroing_any(@hoppers, index)
    follows_zeroing_rule(before[index], hopper, ideal_portion(target), is_its_turn)
  }

  // A portion keeps its age until it's dropped, even if it's topped up.
  claim every index, hopper in @hoppers {
    hopper.phase is :discharging or hopper.waited == before[index].waited
  }

  ideal = ideal_portion(target)

  // Routine zeroing takes one hopper at a time, so that the rest still have combinations to offer.
  var may_zero = not @hoppers.any(hopper => hopper.phase is :zeroing)
  for index, edit hopper in @hoppers {
    invariant may_zero == (not was_zeroing and not is_zeroing_any(@hoppers, index))
    invariant every done in 0..index {
      spec is_its_turn = not was_zeroing and not is_zeroing_any(@hoppers, done)
      follows_zeroing_rule(before[done], @hoppers[done], ideal, is_its_turn)
    }

    add_to_total(edit @fed, hopper.tick(edit @kimchi))
    match care_for(hopper, ideal, may_zero) {
      :leave => {}
      :feed => hopper.start_feeding(feed_goal(ideal, index))
      :zero => {
        hopper.start_zeroing()
        may_zero = false
      }
      :rework => add_to_total(edit @reworked, hopper.discharge(edit @kimchi))
    }
  }
}

// Call this when nothing fits. If every hopper has settled, waiting won't help: three portions may
// all be too light, and four too heavy. So this gathers the oldest portions that stay under the
// aim, and tops up the lightest of them by what they lack. If that would make it too heavy to keep,
// it goes to rework now, to make room for a fresh portion.
pub fn Ring.break_jam(edit self, target: Target) {
  claim @hoppers.size == old @hoppers.size and every index, hopper in @hoppers {
    hopper.phase is :discharging or hopper.waited == (old @hoppers)[index].waited
  }

  // A ring that's at rest doesn't stay that way, or nothing would ever fit.
  claim if (old @hoppers).all(
    hopper => hopper.phase is :settled and hopper.reading() < target.aim
  ) {
    @hoppers.any(hopper => hopper.phase is :feeding | :discharging)
  }

  if not @hoppers.all(hopper => hopper.phase is :settled) { return }

  var gathered = List<Size>(), lacking = target.aim
  oldest_first = List.filled_by(@hoppers.size, i => i).sorted_by(i => -@hoppers[i].waited)
  for place, index in oldest_first {
    invariant if gathered.is_empty() {
      lacking == target.aim and (place == 0 or @hoppers[oldest_first[0]].reading() >= target.aim)
    }

    invariant 0 < lacking <= target.aim
    invariant every other in gathered {
      other < @hoppers.size and @hoppers[other].reading() + lacking <= target.aim
    }

    if @hoppers[index].reading() < lacking {
      gathered.push(index)
      lacking -= @hoppers[index].reading()
    }
  }

  lightest = gathered.min_by(index => @hoppers[index].reading()) else return
  goal = @hoppers[lightest].reading() + lacking
  if is_too_heavy(goal, ideal_portion(target)) {
    add_to_total(edit @reworked, @hoppers[lightest].discharge(edit @kimchi))
  } else {
    @hoppers[lightest].start_feeding(goal)
  }
}
