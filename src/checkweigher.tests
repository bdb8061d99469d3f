const jar = Target { label: 500, aim: 505, upper: 520 }

fn fill_of(measured: Grams, actual: Grams) -> Fill { Fill { hoppers: [0], measured, actual } }

test "a jar passes from its label to its upper limit, both included" {
  var scale = Checkweigher()
  expect scale.weigh(fill_of(505, 0), jar) == :underweight
  expect scale.weigh(fill_of(505, 499.9), jar) == :underweight
  expect scale.weigh(fill_of(505, 500), jar) is none
  expect scale.weigh(fill_of(505, 501.5), jar) is none
  expect scale.weigh(fill_of(505, 520), jar) is none
  expect scale.weigh(fill_of(505, 520.1), jar) == :overweight
  expect (scale.passed, scale.underweight, scale.overweight) == (3, 2, 1) and scale.excess == 21.5
}
