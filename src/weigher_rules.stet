// The rules that weigher.stet's claims name. They're written apart from the code that they check,
// so that one slip can't change both. `before` and `after` are the machine on each side of a tick,
// and `finished` is that tick's report, if it finished a jar.
part of weigher

spec fn is_running(machine: Weigher) -> Bool {
  machine.waiting.size > 0 or machine.target is not none
}

// Whether a jar will be under the chute on the next tick.
spec fn is_under_chute(machine: Weigher) -> Bool {
  machine.waiting.size > 0 and machine.conveyor_ticks <= 1
}

spec fn is_first_checked(machine: Weigher) -> Bool {
  machine.waiting.size > 0 and machine.waiting[0].is_checked
}

// What a jar got, whether it was then packed or rejected.
spec fn kimchi_of(report: Report) -> Fill? {
  if report.outcome is :filled(fill) | :rejected(fill, _) { fill } else { none }
}

// A tick changes nothing that clients set, signals no jar and ends no shift.
spec fn keeps_settings(before: Weigher, after: Weigher) -> Bool {
  after.target == before.target
    and after.is_checking == before.is_checking
    and after.jar_wait == before.jar_wait
    and after.signaled == before.signaled
    and after.next_number == before.next_number
    and after.shift == before.shift
}

// A report is for the first jar in line, which then leaves it for good.
spec fn moves_line(before: Weigher, after: Weigher, finished: Report?) -> Bool {
  match finished {
    some(report) => report.jar == before.first_unfinished()
      and after.first_unfinished() == report.jar + 1
      and before.waiting.first() is some(jar)
      and report.target == jar.target
      and before.waiting == [jar] + after.waiting
    none =>
      after.first_unfinished() == before.first_unfinished() and after.waiting == before.waiting
  }
}

// A jar is finished only under the chute, and the next one arrives 15 ticks later. It's missed only
// once it has stood there for its whole wait, and it stands no longer than that.
spec fn keeps_time(before: Weigher, after: Weigher, finished: Report?) -> Bool {
  has_waited = before.stood_for >= before.jar_wait
  if finished is some(report) {
    is_under_chute(before)
      and (has_waited or report.outcome is not :missed(_))
      and after.stood_for == 0s
      and after.conveyor_ticks == 15
  } else if is_under_chute(before) {
    not has_waited and after.stood_for == before.stood_for + 50ms and after.conveyor_ticks == 0
  } else {
    after.stood_for == 0s
      and (not is_running(before) or after.conveyor_ticks == max(before.conveyor_ticks - 1, 0))
  }
}

// Nothing is packed except by a fill that's reported, and `stats` takes in each of those once.
spec fn keeps_books(before: Weigher, after: Weigher, finished: Report?) -> Bool {
  if finished is some(Report { target, outcome: :filled(fill), .. }) {
    after.ring.packed == before.ring.packed + fill.actual
      and after.filled == before.filled + 1
      and after.giveaway == before.giveaway + fill.measured - target.label
      and after.short == before.short + if fill.actual < target.label { 1 } else { 0 }
  } else {
    after.ring.packed == before.ring.packed
      and after.filled == before.filled
      and after.giveaway == before.giveaway
      and after.short == before.short
  }
}

// The checkweigher takes in each checked jar that got kimchi, and nothing else. That jar's report
// shows the trim that it was filled with.
spec fn learns_from_checked_jar(before: Weigher, after: Weigher, finished: Report?) -> Bool {
  if is_first_checked(before) and finished is some(report) and kimchi_of(report) is some(fill) {
    checkweigher.has_counted(before.checkweigher, after.checkweigher, fill, report.target)
      and checkweigher.has_learned(before.checkweigher, after.checkweigher, fill, report.target)
      and report.trim is some(trim)
      and trim.units == checkweigher.trim_of(before.checkweigher, report.target)
  } else {
    identical(after.checkweigher, before.checkweigher) and finished?.trim is none
  }
}

// Whatever the trim, a jar's kimchi measured within its own limits. A checked jar is packed only if
// what's really in it is within them too, and no other jar is rejected.
spec fn respects_limits(report: Report, is_checked: Bool) -> Bool {
  Target { label, upper, .. } = report.target
  (if kimchi_of(report) is some(fill) { label <= fill.measured <= upper })
    and match report.outcome {
      :filled(fill) => not is_checked or label <= fill.actual <= upper
      :rejected(fill, :underweight) => is_checked and fill.actual < label
      :rejected(fill, :overweight) => is_checked and fill.actual > upper
      :missed(_) => true
    }
}

// What the search found is reported at once. If it found nothing, the jar waits or is missed, and a
// miss describes the ring that was searched.
spec fn reports_search(finished: Report?, searched: Ring, found: Fill?) -> Bool {
  match finished {
    some(report) => kimchi_of(report) == found
      and if report.outcome is :missed(miss) { is_true_of(miss, searched.hoppers, report.target) }
    none => found is none
  }
}

// The machine works to the first waiting jar's target, or to the current settings if no jar waits.
// A checked jar's aim has the latest trim for its label added, up to its upper limit.
spec fn target_to_run(machine: Weigher) -> Target? {
  first = machine.waiting.first()
  target = try (first?.target else machine.target)
  if not (first?.is_checked else machine.is_checking) { return target }

  aim = target.aim.units + checkweigher.trim_of(machine.checkweigher, target)
  Target { ..target, aim: Grams.units(min(aim, target.upper.units)) }
}

// What the settled hoppers' scales add up to, in tenths of a gram.
spec fn settled_weight(hoppers: [Hopper]) -> Int {
  hoppers.sum(hopper => if hopper.phase is :settled { hopper.reading().units } else { 0 })
}

spec fn describes(miss: Miss, hoppers: [Hopper]) -> Bool {
  miss.settled == hoppers.count(hopper => hopper.phase is :settled)
    and miss.available.units == settled_weight(hoppers)
}

// What a miss has to say when nothing fits.
spec fn is_true_of(miss: Miss, hoppers: [Hopper], target: Target) -> Bool {
  is_too_little = settled_weight(hoppers) < target.label.units
  describes(miss, hoppers)
    and miss.reason == if is_too_little { :too_little_settled } else { :no_combination }
}
