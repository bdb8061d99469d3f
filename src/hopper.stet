// One weighing hopper, with its scale and the feeder above it.
import ./combination { Portion, Wait, max_wait, min_portion }
import ./feeder { Feeder }
import ./kimchi { Kimchi, Load, Residue, Swing }
import ./target { Grams, max_upper, total_is_too_large }

const feed_ticks = 6
const discharge_ticks = 4
const zero_ticks = 12
const drops_between_zeros = 6

pub type Phase = empty | feeding | settling | settled | discharging | zeroing

pub type Hopper {
  pub readonly phase: Phase = :empty,
  ticks_left: Size = 0,               // of a phase that takes a fixed time
  pub readonly contents: Load = 0,    // what's loose in it, which the machine can't see
  pub readonly residue: Residue = 0,  // what's stuck to its walls, which it can't see either
  pub readonly tare: Residue = 0,     // the residue when the scale was last zeroed
  pub readonly drops: Size = 0,       // since it was last zeroed
  pub readonly swing: Swing = 0,      // how far the scale is from where it will come to rest
  pub readonly goal: Grams = 0,       // what the scale should read after the latest feed
  pub readonly waited: Wait = 0,      // how many jars were filled while this portion stayed
  pub readonly feeder: Feeder,
}
  claim if @phase is :empty | :discharging | :zeroing { @contents == 0 }
  claim if @contents == 0 { @waited == 0 }
  claim if @phase is :feeding | :settling { 0 < @goal <= max_upper }
  claim if @phase is not :settling { @swing == 0 }
  claim if @phase is :feeding { @goal > @contents + @residue - @tare }

pub fn Hopper.new(edit kimchi: Kimchi) -> Hopper { Hopper { feeder: Feeder(edit kimchi) } }

pub fn Hopper.load(self) -> Grams {
  claim never panics

  @contents + @residue
}

// What the scale shows. This is all that the machine knows of the hopper's weight.
pub fn Hopper.reading(self) -> Grams {
  claim never panics

  @load() - @tare + @swing
}

pub fn Hopper.offer(self) -> Portion? {
  claim never panics
  claim (result is not none) == (@phase is :settled and @reading() >= 5)
  claim if result is some(portion) {
    @swing == 0 and portion.weight == @contents + @residue - @tare and portion.waited == @waited
  }

  if @phase is not :settled or @reading() < min_portion { return none }
  Portion { weight: @reading(), waited: @waited }
}

// Starts the feeder, to bring the reading up to `goal`.
pub fn Hopper.start_feeding(edit self, goal: Grams) {
  proved require @phase is :empty | :settled and goal > @reading()
  proved require 0 < goal <= max_upper

  @phase = :feeding
  @ticks_left = feed_ticks
  @goal = goal
}

// Opens the gate, and returns what really fell out.
pub fn Hopper.discharge(edit self, edit kimchi: Kimchi) -> Grams {
  proved require @phase is :settled
  claim result >= 0 and @load() == (old self).load() - result
  claim @phase is :discharging and @drops == old @drops + 1

  load = @load()
  @phase = :discharging
  @ticks_left = discharge_ticks
  @waited = 0
  @drops = Size.of(@drops + 1) else total_is_too_large()
  @residue = kimchi.cling(@contents, @residue)
  @contents = 0
  load - @residue
}

pub fn Hopper.is_due_for_zero(self) -> Bool { @phase is :empty and @drops >= drops_between_zeros }

// Leaves the hopper empty for a while, so that its scale can take the residue as its new zero.
pub fn Hopper.start_zeroing(edit self) {
  proved require @phase is :empty

  @phase = :zeroing
  @ticks_left = zero_ticks
}

// Notes that a jar was filled without this hopper's portion.
pub fn Hopper.pass_over(edit self) {
  if @contents > 0 and @waited < max_wait { @waited += 1 }
}

// Moves on by one tick, and returns what the feeder dropped in.
pub fn Hopper.tick(edit self, edit kimchi: Kimchi) -> Grams {
  claim result >= 0 and @load() == (old self).load() + result

  // The tare and the count of drops change only when zeroing ends, and the scale then reads 0.
  claim if old @phase is :zeroing and @phase is not :zeroing {
    @reading() == 0 and @drops == 0
  } else {
    @tare == old @tare and @drops == old @drops
  }

  if @ticks_left > 0 {
    @ticks_left -= 1
    if @ticks_left > 0 { return 0 }
  }

  match @phase {
    :empty | :settled => {}
    :feeding => return @receive_feed(edit kimchi)
    :discharging => @phase = :empty
    :zeroing => {
      @phase = :empty
      @tare = @load()
      @drops = 0
    }
    :settling => {
      @swing = kimchi.slosh(@swing)
      if @swing == 0 {
        @phase = :settled
        @feeder.tune(@goal, @reading())
      }
    }
  }

  0
}

fn Hopper.receive_feed(edit self, edit kimchi: Kimchi) -> Grams {
  proved require @phase is :feeding

  poured = @feeder.run(@goal - @reading(), edit kimchi)
  @phase = :settling
  @contents += poured
  @swing = poured.div(4, :up)
  poured
}
