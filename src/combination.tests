import ./target { usual_target }

fn fresh(weight: Grams) -> Portion? { Portion { weight, waited: 0 } }
fn aged(weight: Grams, waited: Int) -> Portion? { Portion { weight, waited } }
fn chosen(offers: [Portion?]) -> List<Size> { best(offers, usual_target)?.hoppers else [] }

test "the total that's closest to the aim wins, from either side" {
  expect chosen([fresh(300), fresh(210), fresh(204), fresh(207)]) == [0, 2]
  expect chosen([fresh(300), fresh(210), fresh(202), fresh(207)]) == [0, 3]
}

test "both limits are allowed, and nothing beyond them" {
  expect chosen([fresh(250), fresh(250)]) == [0, 1]
  expect chosen([fresh(260), fresh(260)]) == [0, 1]
  expect best([fresh(250), fresh(249.9)], usual_target) is none
  expect best([fresh(260), fresh(260.1)], usual_target) is none
  expect best([], usual_target) is none
}

test "a hopper with nothing on offer is skipped" {
  expect chosen([none, fresh(300), none, fresh(205)]) == [1, 3]
}

test "an older portion wins a tie, and makes up for a tenth of a gram for each jar" {
  expect chosen([fresh(300), fresh(205), aged(205, 1)]) == [0, 2]
  expect chosen([fresh(300), fresh(205), aged(206, 11)]) == [0, 2]
  expect chosen([fresh(300), fresh(205), aged(206, 9)]) == [0, 1]
}

test "age never excuses a total outside the limits" {
  expect chosen([fresh(300), fresh(219), aged(199.9, max_wait)]) == [0, 1]
}

// The plain version tries every subset, and returns the lowest cost in tenths of a gram.
fn lowest_cost(offers: [Portion?], target: Target) -> Int? {
  var costs = List<Int>()
  for subset in 0..(1 << offers.size) {
    var total = 0, waited = 0
    for index, offer in offers {
      if ((subset >> index) & 1) == 1 and offer is some(portion) {
        total += portion.weight.units
        waited += portion.waited
      }
    }

    if target.label.units <= total <= target.upper.units {
      costs.push((total - target.aim.units).abs() - waited)
    }
  }

  costs.min()
}

test "the search agrees with trying every subset" (draws: [(u8, u8)?; 10], below: u8, above: u8) {
  offers = draws.map(draw => draw.map(((extra, age)) => {
    Portion { weight: min_portion + Grams.units(extra), waited: age % (max_wait + 1) }
  }))

  aim = Grams.units(500 + below)
  target = Target { label: 50, aim, upper: aim + Grams.units(above) }
  expect best(offers, target)?.cost.units == lowest_cost(offers, target)
}
