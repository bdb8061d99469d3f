// Each test gives every field a value of its own, so that no two can be swapped unnoticed.
import ./ring { Fill }
import ./target { usual_target }
import ./weigher { Miss, weigher_for }

test "a fill's line numbers the hoppers from 1" {
  fill = Fill { hoppers: [0, 9, 13], measured: 505.1, actual: 503.4 }
  expect report_line(Report { jar: 7, target: usual_target, outcome: :filled(fill) })
    == "fill jar=7 label=500.0 measured=505.1 giveaway=5.1 actual=503.4 hoppers=1,10,14\n"
}

test "a checked jar's fill ends with its trim" {
  fill = Fill { hoppers: [0, 9], measured: 505.1, actual: 503.4 }
  expect report_line(Report { jar: 7, target: usual_target, outcome: :filled(fill), trim: 2.7 })
    == "fill jar=7 label=500.0 measured=505.1 giveaway=5.1 actual=503.4 hoppers=1,10 trim=2.7\n"
}

test "a reject's line says why" {
  fill = Fill { hoppers: [0, 9, 13], measured: 505.1, actual: 523.4 }
  report = Report { jar: 7, target: usual_target, outcome: :rejected(fill, :overweight), trim: 0.3 }

  expect report_line(report)
    == "reject jar=7 label=500.0 reason=overweight measured=505.1 actual=523.4 hoppers=1,10,14"
      + " trim=0.3\n"
}

test "a miss's line says what had settled" {
  miss = Miss { reason: :no_combination, settled: 13, available: 1292.9 }
  expect report_line(Report { jar: 7, target: usual_target, outcome: :missed(miss) })
    == "miss jar=7 label=500.0 reason=no_combination settled=13 available=1292.9\n"
}

// Returns a machine partway through a shift of very sticky kimchi.
fn busy_weigher() -> Weigher {
  var machine = weigher_for(usual_target, size: 8, stickiness: 40, jar_wait: 0s)
  for number in 0..100 {
    machine.is_checking = number >= 60
    _ = machine.signal()
  }

  while machine.waiting.size > 5 { _ = machine.tick() }
  machine
}

test "stats puts each count under its own name" {
  machine = busy_weigher()
  rejected = 95 - machine.filled - machine.missed
  expect Set.of([100, 5, machine.filled, machine.missed, machine.short, rejected, 1]).size == 7
  expect stats_line(machine)
    == "stats signaled=100 filled={machine.filled} missed={machine.missed} waiting=5"
      + " giveaway={machine.giveaway} short={machine.short} rejected={rejected} shift=1 next=101\n"
}

test "mass puts each weight under its own name" {
  ring = busy_weigher().ring
  loose = ring.hoppers.sum(hopper => hopper.contents)
  on_walls = ring.hoppers.sum(hopper => hopper.residue)
  expect Set.of([ring.fed, ring.packed, ring.reworked, loose, on_walls]).size == 5
  expect mass_line(ring)
    == "mass fed={ring.fed} packed={ring.packed} reworked={ring.reworked}"
      + " held={loose} stuck={on_walls}\n"
}

test "hoppers puts each value under its own name" {
  ring = busy_weigher().ring
  expect ring.hoppers.any(hopper => hopper.tare != hopper.residue and hopper.waited > 0)

  reply = hopper_lines(ring)
  lines = reply.lines()
  expect lines.size == 9 and lines[0] == "hoppers count=8"
  for index, hopper in ring.hoppers {
    reading = hopper.contents + hopper.residue - hopper.tare + hopper.swing
    expect lines[index + 1]
      == "hopper number={index + 1} phase={hopper.phase.name} reading={reading}"
        + " waited={hopper.waited} drive={hopper.feeder.drive / 10}"
        + " tare={hopper.tare} residue={hopper.residue}"
  }
}
