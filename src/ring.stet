// The ring of hoppers, and the books that account for all the kimchi that goes through it.
import ./hopper { Hopper }
import ./kimchi { Kimchi }
import ./target { Grams, Target }

// A jar takes about this many portions, which leaves plenty of combinations to choose from.
const portions_per_jar = 4

pub type HopperCount = Int where 8 <= it <= 24

pub type Ring { pub readonly hoppers: List<Hopper>, kimchi: Kimchi, pub readonly fed: Grams = 0 }
  // Every gram that was fed is accounted for.
  claim @fed.units == @hoppers.sum(hopper => hopper.contents.units)

pub fn Ring.new(size: HopperCount, take kimchi: Kimchi) -> Ring {
  var hoppers = List<Hopper>()
  for _ in 0..size { hoppers.push(Hopper(edit kimchi)) }
  Ring { hoppers, kimchi }
}

// What's loose in the hoppers.
pub fn Ring.held(self) -> Grams { @hoppers.sum(hopper => hopper.contents) }

fn ideal_portion(target: Target) -> Grams { target.aim.div(portions_per_jar, :half_even) }

// Moves every hopper on by one tick, and feeds the empty ones with portions that suit `target`.
pub fn Ring.tick(edit self, target: Target) {
  for edit hopper in @hoppers {
    @fed += hopper.tick(edit @kimchi)
    if hopper.phase is :empty { hopper.start_feeding(ideal_portion(target)) }
  }
}
