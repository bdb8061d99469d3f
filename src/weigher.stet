// The whole machine: a ring of hoppers, and the line of jars below it. It moves only by `tick`, so
// a seed and the same commands at the same ticks give the same run.
part weigher_rules

import ./checkweigher { Checkweigher, RejectReason }
import ./hopper { Hopper }
import ./ring { Fill, Ring }
import ./target { Grams, Target, add_to_total, total_is_too_large }

pub const tick_time = 50ms
const jar_change_ticks = 15  // The conveyor moves at most 80 jars a minute.
pub const max_waiting_jars = 100

pub type MissReason =
  | too_little_settled  // All the settled portions together weigh less than the label.
  | no_combination      // They weigh enough, but no choice of them is within the limits.
  | shutdown            // The server stopped while the jar was still in line.

pub data Miss { reason: MissReason, settled: Size, available: Grams }
pub type Outcome = filled(Fill) | rejected(Fill, RejectReason) | missed(Miss)

// Jars are numbered in the order of their signals. These two have no upper limit, so that a
// client's number that's far too large is still refused as out of order.
pub type JarNumber = Int where it >= 1
pub type ShiftNumber = Int where it >= 1

// A jar keeps the settings that it was signaled with.
pub data Jar { target: Target, is_checked: Bool }

// What became of one ready signal.
pub data Report {
  jar: JarNumber,
  target: Target,  // as it was signaled
  outcome: Outcome,
  trim: Grams? = none,  // what a checked jar was filled with, if it got kimchi
}

pub type Refusal = no_target | line_full | out_of_order

pub type Weigher {
  pub readonly ring: Ring,
  pub readonly checkweigher: Checkweigher = Checkweigher(),
  pub target: Target? = none,  // for the jars that are signaled from now on
  pub is_checking: Bool = false,  // whether those jars are checked
  jar_wait: Duration,  // how long a jar may stand under the chute before it's missed
  pub readonly waiting: List<Jar> = [],  // in order
  conveyor_ticks: Size = 0,  // until the next jar can be under the chute
  stood_for: Duration = 0s,  // how long the first jar has been there
  pub readonly next_number: JarNumber = 1,  // for the next jar to join the line
  pub readonly shift: ShiftNumber = 1,  // the one that's open

  // These count for the current shift.
  pub readonly signaled: Size = 0,  // includes the jars that were waiting when it began
  pub readonly filled: Size = 0,
  pub readonly missed: Size = 0,
  pub readonly rejected: Size = 0,
  pub readonly giveaway: Grams = 0,
  pub readonly short: Size = 0,  // jars that really got less than their label
}
  // Each signal is filled, missed, rejected or waiting, and only one of those.
  claim @signaled == @filled + @missed + @rejected + @waiting.size
  claim @signaled < @next_number
  claim @short <= @filled and @checkweigher.passed <= @filled
  claim @rejected == @checkweigher.underweight + @checkweigher.overweight

  // A jar's wait starts only when it reaches the chute, which takes at most 15 ticks.
  claim @conveyor_ticks <= 15
  claim if @waiting.is_empty() or @conveyor_ticks > 0 { @stood_for == 0s }

pub fn Weigher.new(take ring: Ring, jar_wait: Duration) -> Weigher { Weigher { ring, jar_wait } }

// The jars before this one have been filled, missed or rejected.
pub fn Weigher.first_unfinished(self) -> JarNumber { @next_number - @waiting.size }

// What a signal would put in line now, or none if there's no target.
fn Weigher.next_jar(self) -> Jar? { Jar { target: try @target, is_checked: @is_checking } }

// What the ring is run for, to fill `jar`.
fn Weigher.working_target(self, jar: Jar) -> Target {
  if jar.is_checked { @checkweigher.correct_aim(jar.target) } else { jar.target }
}

// How far the measured total is over the label.
pub fn giveaway(fill: Fill, target: Target) -> Grams { fill.measured - target.label }

// Puts the next jar in line, and returns its number. If the client gives a `number` that was
// already signaled, that's a repeat, and it changes nothing.
pub fn Weigher.signal(edit self, number: JarNumber? = none) -> JarNumber fails Refusal {
  claim identical(self, Weigher {
    ..old self,
    waiting: @waiting,
    next_number: @next_number,
    signaled: @signaled,
  })

  claim if number is some(jar) and succeeds { result == jar }
  claim if number is some(jar) and jar < old @next_number {
    succeeds and identical(self, old self)
  } else if succeeds {
    result == old @next_number
      and @next_number == result + 1
      and old @target is some(target)
      and @waiting == old @waiting + [Jar { target, is_checked: @is_checking }]
  } else {
    identical(self, old self)
  }

  // A new jar is refused only for a reason that's true.
  claim if number is some(jar) and jar > old @next_number {
    fails :out_of_order
  } else if number is none or number == old @next_number {
    if old @target is none {
      fails :no_target
    } else if old @waiting.size >= 100 {
      fails :line_full
    } else {
      succeeds
    }
  }

  if number is some(jar) {
    if jar < @next_number { return jar }
    if jar > @next_number { fail Refusal.out_of_order }
  }

  next = @next_jar() else fail Refusal.no_target
  if @waiting.size >= max_waiting_jars { fail Refusal.line_full }
  @waiting.push(next)
  @signaled += 1
  jar = @next_number
  @next_number = jar.checked_add(1) else total_is_too_large()
  jar
}

// Moves on by one tick, and returns a report if that finished a jar.
pub fn Weigher.tick(edit self) -> Report? {
  // A panic here would end the server, and an endless loop would freeze it. The search's recursion
  // is at most 25 calls deep.
  claim never panics except [total_is_too_large, "deep recursion"]
  claim terminates

  // These are spelled out in weigher_rules.stet.
  claim keeps_settings(old self, self)
  claim moves_line(old self, self, result)
  claim keeps_time(old self, self, result)
  claim keeps_books(old self, self, result)
  claim learns_from_checked_jar(old self, self, result)
  claim if result is some(report) { respects_limits(report, is_first_checked(old self)) }

  // Portions are made and chosen for one target, and none is meant to be too heavy to keep.
  spec wanted = target_to_run(old self)
  claim Ring.tick.calls.size == if is_running(old self) { 1 } else { 0 }
  claim before Ring.tick(_, used) { used == wanted }
  claim before Ring.fill_jar(_, used) { used == wanted }
  claim before Ring.break_jam(_, used) { used == wanted }
  claim before Hopper.start_feeding(_, goal) {
    wanted is some(used) and not ring.is_too_heavy(goal, ring.ideal_portion(used))
  }

  // No jar is aimed lower than the aim that was set for it, whatever came before it.
  spec as_set = (old @waiting).first()?.target else old @target
  claim before Ring.tick(_, used) { as_set is some(set) and used.aim >= set.aim }
  claim before Ring.fill_jar(_, used) { as_set is some(set) and used.aim >= set.aim }
  claim before Ring.break_jam(_, used) { as_set is some(set) and used.aim >= set.aim }

  // The ring is searched on every tick that a jar is under the chute. If nothing is found, and only
  // then, the ring gets a chance to clear a jam.
  claim Ring.fill_jar.calls.size == if is_under_chute(old self) { 1 } else { 0 }
  claim every Ring.fill_jar(searched, _) returned found { reports_search(result, searched, found) }
  claim after Ring.fill_jar(_, _) returned none { Ring.break_jam called }
  claim before Ring.break_jam(_, _) { Ring.fill_jar returned none }

  // A rejected jar's kimchi goes to rework, once, and no other jar's does.
  claim if result?.outcome is some(:rejected(fill, _)) {
    Ring.rework_jar.calls.size == 1
      and every Ring.rework_jar(_, tipped) returned _ { tipped == fill }
  } else {
    Ring.rework_jar never called
  }

  // The machine stands still until it has a target.
  target = @working_target(try (@waiting.first() else @next_jar()))
  @ring.tick(target)
  if @conveyor_ticks > 0 { @conveyor_ticks -= 1 }
  if @conveyor_ticks > 0 or @waiting.is_empty() { return none }

  if @ring.fill_jar(target) is some(fill) { return @finish_jar(:kimchi(fill)) }
  miss = explain_miss(@ring, target)
  @ring.break_jam(target)
  if @stood_for >= @jar_wait { return @finish_jar(:nothing(miss)) }
  @stood_for += tick_time
  none
}

// Misses every jar that's in line, because the server is stopping.
pub fn Weigher.give_up_line(edit self) -> List<Report> {
  claim never panics
  claim terminates

  // Each jar leaves the line with one report of its own, which describes the ring as it is.
  claim @waiting.is_empty() and result.size == old @waiting.size
  claim every place, report in result {
    report.jar == (old self).first_unfinished() + place
      and report.target == (old @waiting)[place].target
      and report.outcome is :missed(miss)
      and miss.reason is :shutdown
      and describes(miss, @ring.hoppers)
      and report.trim is none
  }

  // No kimchi moves, and each jar is counted as missed.
  claim identical(@ring, old @ring) and @missed == old @missed + result.size
  claim @signaled == old @signaled and @giveaway == old @giveaway and @short == old @short
  claim identical(@checkweigher, old @checkweigher) and @next_number == old @next_number
  claim @shift == old @shift

  var reports = List<Report>()
  while @waiting.first() is some(jar) {
    miss = Miss { ..explain_miss(@ring, jar.target), reason: :shutdown }
    reports.push(@finish_jar(:nothing(miss)))
  }

  reports
}

// Starts the counts afresh, while the machine carries on. The jars in line are carried over as
// signaled, since this shift will finish them.
pub fn Weigher.start_shift(edit self) {
  claim @shift == old @shift + 1

  // Nothing that the last shift counted is counted again, and nothing that it left is lost.
  claim @filled == 0 and @missed == 0 and @rejected == 0 and @giveaway == 0 and @short == 0
  claim @checkweigher.passed == 0 and @checkweigher.excess == 0
  claim @checkweigher.underweight == 0 and @checkweigher.overweight == 0
  claim @ring.packed == 0 and @ring.reworked == 0
  claim @signaled == old @waiting.size and @ring.fed == (old @ring).held() + (old @ring).stuck()

  // No jar loses its place, its wait or its number, and all that decides its portions stays.
  claim @waiting == old @waiting and @next_number == old @next_number
  claim @conveyor_ticks == old @conveyor_ticks and @stood_for == old @stood_for
  claim @target == old @target and @is_checking == old @is_checking and @jar_wait == old @jar_wait
  claim @checkweigher.trim == old @checkweigher.trim
  claim @checkweigher.trim_label == old @checkweigher.trim_label
  claim ring.has_same_kimchi(@ring, old @ring)

  @shift = @shift.checked_add(1) else total_is_too_large()
  @ring.start_shift()
  @checkweigher.start_shift()
  @signaled = @waiting.size
  @filled = 0
  @missed = 0
  @rejected = 0
  @giveaway = 0
  @short = 0
}

// What a jar got from the chute, before the checkweigher has seen it.
type Delivery = kimchi(Fill) | nothing(Miss)

// Takes the first jar out of the line, decides what becomes of it, and counts that.
fn Weigher.finish_jar(edit self, take delivery: Delivery) -> Report {
  require not @waiting.is_empty()

  jar = @first_unfinished()
  Jar { target, is_checked } = @waiting.remove(0)
  var trim: Grams? = none
  outcome: Outcome = match take delivery {
    :kimchi(fill) if is_checked => {
      trim = @checkweigher.trim_for(target)
      match @checkweigher.weigh(fill, target) {
        some(reason) => :rejected(fill, reason)
        none => :filled(fill)
      }
    }
    :kimchi(fill) => :filled(fill)
    :nothing(miss) => :missed(miss)
  }

  match outcome {
    :filled(fill) => {
      @filled += 1
      if fill.actual < target.label { @short += 1 }
      add_to_total(edit @giveaway, giveaway(fill, target))
    }
    :rejected(fill, _) => {
      @rejected += 1
      @ring.rework_jar(fill)
    }
    :missed(_) => @missed += 1
  }

  @conveyor_ticks = jar_change_ticks
  @stood_for = 0s
  Report { jar, target, outcome, trim }
}

fn explain_miss(ring: Ring, target: Target) -> Miss {
  claim is_true_of(result, ring.hoppers, target)

  var settled: Size = 0, available: Grams = 0
  for index, hopper in ring.hoppers {
    invariant available.units == settled_weight(ring.hoppers[..index])

    portion = hopper.offer() else continue
    settled += 1
    available += portion.weight
  }

  Miss {
    reason: if available < target.label { :too_little_settled } else { :no_combination },
    settled,
    available,
  }
}
