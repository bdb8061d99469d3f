// The ring of hoppers, and the books that account for all the kimchi that goes through it.
import ./combination { Portion }
import ./hopper { Hopper }
import ./kimchi { Kimchi }
import ./target { Grams, Target }

// A jar takes about this many portions, which leaves plenty of combinations to choose from.
const portions_per_jar = 4

pub type HopperCount = Int where 8 <= it <= 24

pub type Ring {
  pub readonly hoppers: List<Hopper>,
  kimchi: Kimchi,
  pub readonly fed: Grams = 0,
  pub readonly packed: Grams = 0,
}
  // Every gram that was fed is accounted for.
  claim @fed.units == @packed.units + @hoppers.sum(hopper => hopper.contents.units)

pub data Fill {
  hoppers: List<Size>,
  measured: Grams,  // what their scales added up to
  actual: Grams,    // what really fell into the jar
}

pub fn Ring.new(size: HopperCount, take kimchi: Kimchi) -> Ring {
  var hoppers = List<Hopper>()
  for _ in 0..size { hoppers.push(Hopper(edit kimchi)) }
  Ring { hoppers, kimchi }
}

// What's loose in the hoppers.
pub fn Ring.held(self) -> Grams { @hoppers.sum(hopper => hopper.contents) }

pub fn Ring.offers(self) -> List<Portion?> { @hoppers.map(hopper => hopper.offer()) }

// Empties the best combination into a jar, or returns none if none fits. This is the only way that
// kimchi gets into a jar.
pub fn Ring.fill_jar(edit self, target: Target) -> Fill? {
  spec before = old @hoppers
  spec offers = (old self).offers()
  claim if result is none { identical(self, old self) }
  claim if result is some(fill) {
    target.label <= fill.measured <= target.upper
      and fill.measured.units == fill.hoppers.sum(index => before[index].reading().units)
      and @packed == old @packed + fill.actual
  }

  // The hoppers that are reported were at rest, and no others lose anything.
  claim if result is some(fill) {
    @hoppers.size == before.size and every index, hopper in before {
      if fill.hoppers.has(index) {
        hopper.phase is :settled and hopper.swing == 0 and @hoppers[index].phase is :discharging
      } else {
        @hoppers[index].contents == hopper.contents
      }
    }
  }

  // If any combination fits, the jar gets one that's at least as good.
  claim every rival: List<Size> {
    if combination.fits(offers, rival, target) {
      result is some(fill)
        and combination.cost_of(offers, fill.hoppers, target)
          <= combination.cost_of(offers, rival, target)
    }
  }

  chosen = try combination.best(@offers(), target)
  var actual: Grams = 0
  for index in 0..@hoppers.size {
    if chosen.hoppers.has(index) {
      actual += @hoppers[index].discharge()
    } else {
      @hoppers[index].pass_over()
    }
  }

  @packed += actual
  Fill { hoppers: chosen.hoppers, measured: chosen.total, actual }
}

fn ideal_portion(target: Target) -> Grams { target.aim.div(portions_per_jar, :half_even) }

// Moves every hopper on by one tick, and feeds the empty ones with portions that suit `target`.
pub fn Ring.tick(edit self, target: Target) {
  for edit hopper in @hoppers {
    @fed += hopper.tick(edit @kimchi)
    if hopper.phase is :empty { hopper.start_feeding(ideal_portion(target)) }
  }
}
