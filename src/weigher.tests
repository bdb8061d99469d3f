import ./kimchi { Kimchi, Stickiness, usual_stickiness }
import ./ring { HopperCount }
import ./target { usual_target }

// Returns a machine with empty hoppers. The defaults are those of the server's options.
pub fn weigher_for(
  target: Target,
  seed: Int = 1,
  size: HopperCount = 14,
  stickiness: Stickiness = usual_stickiness,
  jar_wait: Duration = 2s,
) -> Weigher {
  var weigher = Weigher(Ring(size, Kimchi(seed, stickiness)), jar_wait)
  weigher.target = target
  weigher
}

fn Weigher.run_for(edit self, time: Duration) -> List<Report> {
  var reports = List<Report>()
  for _ in 0..time.ms() / tick_time.ms() {
    if @tick() is some(report) { reports.push(report) }
  }

  reports
}

// Runs until every hopper has settled with a portion that it keeps.
fn Weigher.settle(edit self) {
  _ = @tick()
  while not @ring.hoppers.all(hopper => hopper.phase is :settled) { _ = @tick() }
}

// Runs until that many more jars are finished. Whenever the line is empty, it signals one.
fn Weigher.run_jars(edit self, jars: Size, after_tick: fn(Ring) = ignore) -> List<Report> {
  var reports = List<Report>()
  while reports.size < jars {
    if @waiting.is_empty() { _ = @signal() }
    if @tick() is some(report) { reports.push(report) }
    after_tick(@ring)
  }

  reports
}

fn ignore(_ring: Ring) {}

// What the packed jars got.
fn fills_in(reports: [Report]) -> List<Fill> {
  reports.filter_map(report => if report.outcome is :filled(fill) { fill } else { none })
}

test "nothing is released without a signal, and one jar with one" (seed: Int) {
  var weigher = weigher_for(usual_target, seed)
  expect weigher.run_for(5s).is_empty() and weigher.ring.packed == 0
  expect weigher.signal() == 1
  [Report { jar: 1, outcome: :filled(fill), .. }] = weigher.run_for(10s) else panic("not one fill")
  expect weigher.ring.packed == fill.actual and weigher.giveaway == fill.measured - 500
}

test "a jar keeps the target that it was signaled with" {
  var weigher = weigher_for(usual_target)
  _ = weigher.signal()
  weigher.target = Target { label: 250, aim: 250, upper: 260 }
  [Report { target, outcome: :filled(fill), .. }] = weigher.run_for(5s) else panic("not one fill")
  expect target == usual_target and fill.measured >= 500
}

test "portions are made for a waiting jar, and only then for a newer target" (seed: Int) {
  var weigher = weigher_for(usual_target, seed), undisturbed = weigher_for(usual_target, seed)
  _ = weigher.signal()
  _ = undisturbed.signal()
  weigher.target = Target { label: 5000, aim: 5050, upper: 5200 }
  while not weigher.waiting.is_empty() {
    expect weigher.tick() == undisturbed.tick() and weigher.ring.fed == undisturbed.ring.fed
  }

  _ = weigher.run_for(5s)
  expect weigher.ring.held() > 10_000
}

test "a jar that can't wait for the scales is missed" {
  var weigher = weigher_for(usual_target, jar_wait: 100ms)
  _ = weigher.signal()
  expect weigher.run_for(100ms).is_empty()
  miss = Miss { reason: :too_little_settled, settled: 0, available: 0 }
  expect weigher.run_for(50ms) == [Report { jar: 1, target: usual_target, outcome: :missed(miss) }]
  expect weigher.run_for(5s).is_empty() and weigher.ring.packed == 0
}

test "each jar gets its whole wait, counted from when it reaches the chute" {
  // These limits are too narrow for anything to fit in time.
  var weigher = weigher_for(Target { label: 9000, aim: 9000, upper: 9000 }, jar_wait: 200ms)
  for _ in 0..3 { _ = weigher.signal() }
  for number, time_to_arrive in [50ms, 750ms, 750ms] {
    expect weigher.run_for(time_to_arrive + 150ms).is_empty()
    [Report { jar, outcome: :missed(_), .. }] = weigher.run_for(50ms) else panic("no miss")
    expect jar == number + 1
  }
}

test "a jar is missed if there's enough kimchi but nothing fits" {
  var weigher = weigher_for(usual_target, jar_wait: 0s)
  _ = weigher.run_for(3s)
  weigher.target = Target { label: 300, aim: 300, upper: 300 }
  _ = weigher.signal()
  [Report { outcome: :missed(miss), .. }] = weigher.run_for(50ms) else panic("not one miss")
  expect miss.reason == :no_combination and miss.available >= 300
}

test "a miss blames the scales only if all that has settled is less than the label" (seed: Int) {
  // Stop when only some of the hoppers have settled.
  var weigher = weigher_for(usual_target, seed)
  while weigher.ring.hoppers.count(hopper => hopper.phase is :settled) < 2 { _ = weigher.tick() }
  settled = weigher.ring.hoppers.filter(hopper => hopper.phase is :settled)
  available = settled.sum(hopper => hopper.reading())

  enough = Target { label: available, aim: available + 5, upper: available + 20 }
  expect explain_miss(weigher.ring, enough)
    == Miss { reason: :no_combination, settled: settled.size, available }
  expect explain_miss(weigher.ring, Target { ..enough, label: available + 0.1 })
    == Miss { reason: :too_little_settled, settled: settled.size, available }
}

test "giving up the line misses each jar in it, and moves no kimchi" (seed: Int, ticks: u8) {
  var weigher = weigher_for(usual_target, seed)
  for _ in 0..max_waiting_jars { _ = weigher.signal() }
  finished = weigher.run_for(tick_time * ticks).size
  ring = weigher.ring
  settled = ring.hoppers.filter(hopper => hopper.phase is :settled)
  available = settled.sum(hopper => hopper.reading())
  miss = Miss { reason: :shutdown, settled: settled.size, available }

  expect weigher.give_up_line() == List.filled_by(max_waiting_jars - finished, place => Report {
    jar: finished + place + 1,
    target: usual_target,
    outcome: :missed(miss),
  })

  expect weigher.ring.hoppers == ring.hoppers and weigher.give_up_line().is_empty()
  expect weigher.run_for(5s).is_empty() and weigher.ring.packed == ring.packed
}

test "the line has a limit, and moves at 80 jars a minute" {
  var weigher = weigher_for(usual_target)
  _ = weigher.run_for(3s)
  for number in 1..=max_waiting_jars { expect weigher.signal() == number }
  expect weigher.signal() fails :line_full
  expect weigher.signal(max_waiting_jars) == max_waiting_jars  // A repeat needs no room.
  expect weigher.run_for(3s).map(report => report.jar) == [1, 2, 3, 4]
}

test "at full speed, nearly every jar is filled, close to the aim and with little rework" (
  seed: Int,
) {
  var weigher = weigher_for(usual_target, seed)
  fills = fills_in(weigher.run_jars(300))
  expect fills.size >= 297
  expect fills.sum(fill => (fill.measured - usual_target.aim).abs()).div(fills.size, :up) <= 1
  expect weigher.ring.reworked * 20 < weigher.ring.packed
}

test "even a small ring with narrow limits never jams for good" (seed: Int) {
  var weigher =
    weigher_for(Target { label: 500, aim: 501, upper: 502 }, seed, size: 8, jar_wait: 2m)
  expect fills_in(weigher.run_jars(50)).size == 50
}

test "a jam of heavy portions left from larger jars is cleared in time for the jar" {
  var weigher = weigher_for(usual_target, seed: 321, size: 8)
  _ = weigher.run_for(5s)

  // Any two of the portions that are kept weigh less than 300 g, and any three more than 312 g.
  weigher.target = Target { label: 300, aim: 303, upper: 312 }
  _ = weigher.run_for(10s)
  expect fills_in(weigher.run_jars(1)).size == 1
}

test "with nothing sticking, a jar gets exactly what was measured" (seed: Int) {
  var weigher = weigher_for(usual_target, seed, stickiness: 0)
  expect fills_in(weigher.run_jars(100)).all(fill => fill.actual == fill.measured)
  expect weigher.short == 0 and weigher.ring.stuck() == 0
}

test "zeroing holds the skew to a few grams, and short jars are counted" (seed: Int) {
  var weigher = weigher_for(usual_target, seed)
  fills = fills_in(weigher.run_jars(400))
  expect weigher.ring.stuck() > 20 and weigher.ring.hoppers.all(hopper => hopper.drops < 25)
  expect 0 < fills.sum(fill => (fill.actual - fill.measured).abs()).div(fills.size, :up) < 3.5
  expect weigher.short == fills.count(fill => fill.actual < 500) and weigher.short < 20
}

test "hoppers that are due take turns to be zeroed, and each gets its turn" (
  seed: Int,
  size: HopperCount,
) {
  // With nothing sticking, no scale is ever far enough off to go out of turn.
  var weigher = weigher_for(usual_target, seed, size, stickiness: 0), zeroed = Set<Int>()
  _ = weigher.run_jars(200, after_tick: ring => {
    expect ring.hoppers.count(hopper => hopper.phase is :zeroing) <= 1
    if ring.hoppers.find_where(hopper => hopper.phase is :zeroing) is some(index) {
      expect ring.hoppers[index].drops >= 6
      zeroed.add(index)
    }
  })

  expect zeroed.size == size
}

test "scales that large jars have skewed are zeroed before they weigh small ones" (seed: Int) {
  var weigher = weigher_for(Target { label: 5000, aim: 5050, upper: 5200 }, seed)
  _ = weigher.run_jars(100)
  weigher.target = Target { label: 50, aim: 52, upper: 55 }
  expect fills_in(weigher.run_jars(50)).size >= 48
}

test "a rejected jar's kimchi goes to rework, and the line moves on as after a fill" {
  // The first jar will be 11.8 g short.
  var weigher = weigher_for(usual_target, stickiness: 30)
  weigher.settle()
  var unchecked = copy weigher
  weigher.is_checking = true
  _ = weigher.signal()
  _ = unchecked.signal()
  weigher.is_checking = false
  unchecked.is_checking = true

  some(:filled(fill)) = unchecked.tick()?.outcome else panic("no fill")
  expect fill.actual == 488.2 and weigher.tick()?.outcome == :rejected(fill, :underweight)
  expect weigher.ring.packed == 0 and weigher.ring.reworked == unchecked.ring.reworked + 488.2
  expect (weigher.filled, weigher.missed, weigher.short) == (0, 0, 0) and weigher.giveaway == 0
  expect weigher.ring.hoppers == unchecked.ring.hoppers
  expect weigher.conveyor_ticks == unchecked.conveyor_ticks
  expect weigher.signal(1) == 1 and weigher.run_for(5s).is_empty()
}

test "with room between the limits, sticky jars really average their aim, and few are rejected" {
  var weigher = weigher_for(Target { label: 500, aim: 525, upper: 580 }, stickiness: 30)
  weigher.is_checking = true
  weights = weigher.run_jars(3000).filter_map(report => {
    if report.outcome is :filled(fill) | :rejected(fill, _) { fill.actual } else { none }
  })

  expect (weights.sum().div(weights.size, :half_even) - 525).abs() <= 1
  expect weigher.rejected < 180 and weigher.short == 0 and weigher.missed == 0
}

// Runs 200 jars of 5 kg and then 200 of 250 g, and lets the hoppers settle before each.
fn run_large_then_small(is_checked: Bool) -> List<Report> {
  large = Target { label: 5000, aim: 5050, upper: 5200 }
  var weigher = weigher_for(large), reports = List<Report>()
  weigher.is_checking = is_checked
  for target in [large, Target { label: 250, aim: 252.5, upper: 260 }] {
    weigher.target = target
    weigher.settle()
    for _ in 0..200 {
      reports.append(weigher.run_jars(1))
      weigher.settle()
    }
  }

  reports
}

test "after a change to smaller jars, checking leaves few of them underweight" {
  reports = run_large_then_small(is_checked: true)
  expect reports[200..].count(report => report.outcome is :rejected(_, :underweight)) <= 10
  expect reports.all(report => report.trim is some(trim) and trim >= 0)
}

test "after a change to smaller jars, old residue overfills as many as README.md says" {
  fills = fills_in(run_large_then_small(is_checked: false)[200..])
  expect fills.size == 200 and fills.count(fill => fill.actual > 260) == 26
  expect fills.find_last_where(fill => fill.actual > 260) == 173 - 1

  checked = run_large_then_small(is_checked: true)[200..]
  expect checked.count(report => report.outcome is :rejected(_, :overweight)) == 27
}

test "a new shift starts from the jars in line and the kimchi in the hoppers" {
  var weigher = weigher_for(usual_target, stickiness: 30)
  weigher.settle()
  for number in 0..50 {
    weigher.is_checking = number >= 5
    _ = weigher.signal()
  }

  _ = weigher.run_jars(47)
  expect weigher.short > 0 and weigher.rejected > 0 and weigher.checkweigher.excess > 0
  in_hoppers = weigher.ring.fed - weigher.ring.packed - weigher.ring.reworked
  trim = weigher.checkweigher.trim_for(usual_target)

  weigher.start_shift()
  expect (weigher.signaled, weigher.filled, weigher.missed, weigher.rejected) == (3, 0, 0, 0)
  expect weigher.giveaway == 0 and weigher.short == 0
  expect weigher.ring.fed == in_hoppers and weigher.ring.packed == 0 and weigher.ring.reworked == 0
  Checkweigher { passed, underweight, overweight, excess, .. } = weigher.checkweigher
  expect (passed, underweight, overweight) == (0, 0, 0) and excess == 0
  expect trim > 0 and weigher.checkweigher.trim_for(usual_target) == trim

  // The jars keep their numbers, so a repeat from the last shift is still a repeat.
  expect weigher.signal(4) == 4 and weigher.signal(50) == 50 and weigher.signal() == 51
  expect weigher.run_for(10s).map(report => report.jar) == [48, 49, 50, 51]
  expect weigher.signaled == 4 and weigher.filled + weigher.missed + weigher.rejected == 4
}

type Step =
  | set_target(label: Label, to_aim: u8, to_upper: u8)
  | set_checking(Bool)
  | signal
  | signal_number(u8)
  | run(ticks: u8)
  | start_shift

type Label = Int where 50 <= it <= 9900

// The plant keeps its own list of jars and its own books, from nothing but the machine's answers.
test "the rules hold whatever the plant does" (
  seed: Int,
  size: HopperCount,
  stickiness: Stickiness,
  wait_ticks: u8,
  steps: List<Step>,
) {
  var weigher = weigher_for(usual_target, seed, size, stickiness, tick_time * wait_ticks)
  var target = usual_target, is_checked = false, jars = List<Jar>(), finished = 0, packed: Grams = 0
  var filled = 0, rejected = 0, short = 0, given_away: Grams = 0, in_earlier_shifts = 0
  for step in steps {
    match step {
      :set_target(label, to_aim, to_upper) => {
        aim = Grams.units(label * 10 + to_aim)
        target = Target { label: Grams.units(label * 10), aim, upper: aim + Grams.units(to_upper) }
        weigher.target = target
      }
      :set_checking(is_on) => {
        is_checked = is_on
        weigher.is_checking = is_on
      }
      :signal if jars.size - finished == 100 => expect weigher.signal() fails :line_full
      :signal => {
        jars.push(Jar { target, is_checked })
        expect weigher.signal() == jars.size
      }
      :signal_number(number) => {
        if 1 <= number <= jars.size { expect weigher.signal(number) == number }
        if number > jars.size + 1 { expect weigher.signal(number) fails :out_of_order }
      }
      :start_shift => {
        weigher.start_shift()
        in_earlier_shifts = finished
        filled = 0
        rejected = 0
        short = 0
        packed = 0
        given_away = 0
      }
      :run(ticks) => for report in weigher.run_for(tick_time * ticks) {
        expect report.jar == finished + 1 and report.target == jars[finished].target
        was_checked = jars[finished].is_checked
        finished += 1
        if report.outcome is :rejected(fill, _) {
          expect report.target.label <= fill.measured <= report.target.upper
          expect was_checked and not (report.target.label <= fill.actual <= report.target.upper)
          rejected += 1
        }

        if report.outcome is :filled(fill) {
          if was_checked {
            expect report.target.label <= fill.actual <= report.target.upper
          }

          expect report.target.label <= fill.measured <= report.target.upper
          packed += fill.actual
          filled += 1
          given_away += fill.measured - report.target.label
          if fill.actual < report.target.label { short += 1 }
        }
      }
    }

    ring = weigher.ring
    expect ring.fed == packed + ring.reworked + ring.held() + ring.stuck()
    expect weigher.signaled == jars.size - in_earlier_shifts and weigher.filled == filled
    expect weigher.missed == finished - in_earlier_shifts - filled - rejected
    expect weigher.rejected == rejected
    expect weigher.giveaway == given_away and weigher.short == short
  }

  // Every jar gets its answer in the end.
  time_for_each = tick_time * (Int(wait_ticks) + jar_change_ticks + 1)
  expect weigher.run_for(time_for_each * (jars.size - finished)).size == jars.size - finished
}

// A plant that has no checkweigher. It keeps the line itself, weighs each jar, and corrects the
// machine's aim by hand.
type HandPlant {
  machine: Weigher,
  line: List<Jar> = [],
  trims: Map<Int, Int> = Map(),  // by label, in tenths of a gram
}

// `next` is the jar that would be signaled now.
fn HandPlant.tick(edit self, next: Jar) -> Report? {
  Jar { target, is_checked } = (@line.first() else next)
  trim = @trims.get(target.label.units) else 0
  aim = min(target.aim + Grams.units(trim), target.upper)
  @machine.target = if is_checked { Target { ..target, aim } } else { target }
  if @machine.waiting.is_empty() and not @line.is_empty() { _ = @machine.signal() }

  unchecked = try @machine.tick()
  var report = Report { ..unchecked, target }
  _ = @line.remove(0)
  if is_checked and unchecked.outcome is :filled(fill) {
    error = fill.measured.units - fill.actual.units - trim
    stepped = trim + error.sign() * ((error.abs() + 4) / 8)
    @trims = Map.of_pairs([(target.label.units, if stepped < 0 { 0 } else { stepped })])
    report.trim = Grams.units(trim)
    if fill.actual < target.label { report.outcome = :rejected(fill, :underweight) }
    if fill.actual > target.upper { report.outcome = :rejected(fill, :overweight) }
  }

  report
}

// With so few labels, a later jar often has the trim's label. Narrow limits cause jams and misses.
const order_targets: List<Target> = [
  usual_target,
  Target { label: 500, aim: 525, upper: 580 },
  Target { label: 500, aim: 500.1, upper: 500.3 },
  Target { label: 300, aim: 303, upper: 312 },
  Target { label: 5000, aim: 5050, upper: 5200 },
]

data Order { target: u8, is_checked: Bool, jars: u8, ticks: u8 }

test "checking gives what a plant would get by correcting the aim by hand" (
  seed: Int,
  stickiness: Stickiness,
  wait_ticks: u8,
  orders: [Order; 12],
) {
  var weigher = weigher_for(usual_target, seed, 10, stickiness, tick_time * (wait_ticks % 60))
  var plant = HandPlant { machine: copy weigher }
  for order in orders {
    target = order_targets[order.target % order_targets.size]
    next = Jar { target, is_checked: order.is_checked }
    weigher.target = target
    weigher.is_checking = order.is_checked
    for _ in 0..order.jars % 8 {
      _ = weigher.signal()
      plant.line.push(next)
    }

    for _ in 0..order.ticks { expect weigher.tick() == plant.tick(next) }
    expect weigher.ring.hoppers == plant.machine.ring.hoppers
  }
}

// The figures that a plant would add up over its shifts, with weights in tenths of a gram.
fn Weigher.figures(self) -> List<Int> {
  Checkweigher { passed, underweight, overweight, excess, .. } = @checkweigher
  [@filled, @missed, @rejected, @short, passed, underweight, overweight]
    + [@giveaway, excess, @ring.packed, @ring.reworked].map(weight => weight.units)
}

test "handovers change no jar, and the shifts add up to a run that has none" (
  seed: Int,
  stickiness: Stickiness,
  wait_ticks: u8,
  orders: [Order; 12],
  shift_ticks: u8,
) {
  var weigher = weigher_for(usual_target, seed, 10, stickiness, tick_time * (wait_ticks % 60))
  var unbroken = copy weigher, closed = weigher.figures(), ticks = 0
  for order in orders {
    weigher.target = order_targets[order.target % order_targets.size]
    weigher.is_checking = order.is_checked
    unbroken.target = weigher.target
    unbroken.is_checking = order.is_checked
    for _ in 0..order.jars % 8 { expect weigher.signal() == unbroken.signal() }

    for _ in 0..order.ticks {
      if ticks % (Int(shift_ticks) + 1) == 0 {
        for i, figure in weigher.figures() { closed[i] += figure }
        weigher.start_shift()
      }

      expect weigher.tick() == unbroken.tick()
      ticks += 1
    }

    expect weigher.ring.hoppers == unbroken.ring.hoppers
    for i, figure in weigher.figures() { expect closed[i] + figure == unbroken.figures()[i] }
  }
}

const readme: Str = embed "../README.md"

// Returns the least and the most that README.md says are rejected, in tenths of a percent.
fn promised_rejects(stickiness: Stickiness, target: Str, size: HopperCount) -> (Int, Int)? {
  rows = readme.lines().map(line => line.split('|').map(cell => cell.trim()))
  column = try rows.filter_map(row => row.find("Ring of {size}")).first()
  row = try rows.first_where(row => row.get(1) == "{stickiness}" and row.get(2) == "`{target}`")
  (least, most) = row[column].trim_suffix("%").cut_text(" to ")
  ((try Grams.read(least)).units, (try Grams.read(try most)).units)
}

// Makes the run that README.md describes, and compares it with the table there.
fn expect_promised_rejects(stickiness: Stickiness, target: Str, size: HopperCount, seed: Int) {
  [label, aim, upper] = target.words().filter_map(Grams.read) else panic("not a target")
  var weigher = weigher_for(Target { label, aim, upper }, seed, size, stickiness)
  weigher.is_checking = true
  weigher.settle()
  _ = weigher.run_jars(3000)

  rejects = (weigher.rejected + 1) / 3  // to the nearest one in 1000
  (least, most) = promised_rejects(stickiness, target, size)
    else panic("README.md doesn't say that a ring of {size} rejects {rejects} in 1000")
  expect least <= rejects <= most
}

test "README.md says how many jars each ring rejects" {
  set_time_limit(120s)
  wide_enough = [(3, "500 507 520"), (10, "500 515 540"), (30, "500 530 575"), (100, "500 600 750")]
  size = each(8, 10, 12, 14)
  seed = each(1..=5)
  for (stickiness, target) in wide_enough {
    expect_promised_rejects(stickiness, target, size, seed)
  }
}
