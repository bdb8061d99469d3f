import ./target { usual_target }

fn fill_of(measured: Grams, actual: Grams) -> Fill { Fill { hoppers: [0], measured, actual } }

test "a jar passes from its label to its upper limit, both included" {
  var checkweigher = Checkweigher()
  expect checkweigher.weigh(fill_of(505, 0), usual_target) == :underweight
  expect checkweigher.weigh(fill_of(505, 499.9), usual_target) == :underweight
  expect checkweigher.weigh(fill_of(505, 500), usual_target) is none
  expect checkweigher.weigh(fill_of(505, 501.5), usual_target) is none
  expect checkweigher.weigh(fill_of(505, 520), usual_target) is none
  expect checkweigher.weigh(fill_of(505, 520.1), usual_target) == :overweight
  expect (checkweigher.passed, checkweigher.underweight, checkweigher.overweight) == (3, 2, 1)
    and checkweigher.excess == 21.5
}

test "the trim's step is rounded to the nearest 0.1 g, with halves away from zero" {
  cases: List<(Grams, Grams)> = [(0, 0), (0.3, 0), (0.4, 0.1), (1.1, 0.1), (1.2, 0.2), (2, 0.3)]
  sign = each(1, -1)
  for (error, step) in cases {
    var checkweigher = Checkweigher { trim: 1, trim_label: usual_target.label }
    _ = checkweigher.weigh(fill_of(505, 504 - error * sign), usual_target)
    expect checkweigher.trim_for(usual_target) == 1 + step * sign
  }
}

test "the trim stops at 0.0, and the next step starts there" {
  var checkweigher = Checkweigher { trim: 2, trim_label: usual_target.label }
  _ = checkweigher.weigh(fill_of(505, 600), usual_target)
  expect checkweigher.trim_for(usual_target) == 0
  _ = checkweigher.weigh(fill_of(505, 497), usual_target)
  expect checkweigher.trim_for(usual_target) == 1
}

test "it's the step that's rounded, and not the new trim" {
  var checkweigher = Checkweigher { trim: 2, trim_label: usual_target.label }
  _ = checkweigher.weigh(fill_of(505, 503.4), usual_target)
  expect checkweigher.trim_for(usual_target) == 1.9
}

test "the one trim belongs to the label of the last jar" {
  small = Target { label: 300, aim: 303, upper: 312 }
  var checkweigher = Checkweigher()
  _ = checkweigher.weigh(fill_of(505, 489), usual_target)
  expect checkweigher.trim_for(Target { label: 500, aim: 510, upper: 530 }) == 2
  expect checkweigher.trim_for(small) == 0 and checkweigher.correct_aim(small) == small

  // A jar takes the trim over for its label even if it leaves it at 0.0.
  (actual, trim) = each((Grams(295), Grams(1)), (Grams(311), Grams(0)))
  _ = checkweigher.weigh(fill_of(303, actual), small)
  expect checkweigher.trim_for(small) == trim and checkweigher.trim_for(usual_target) == 0
  _ = checkweigher.weigh(fill_of(505, 501), usual_target)
  expect checkweigher.trim_for(usual_target) == 0.5
}

test "the working aim is from the aim to the upper limit" {
  cases: List<(Grams, Grams)> = [(0, 505), (0.1, 505.1), (14.9, 519.9), (15.1, 520)]
  for (trim, aim) in cases {
    expect Checkweigher { trim, trim_label: usual_target.label }.correct_aim(usual_target)
      == Target { ..usual_target, aim }
  }
}
