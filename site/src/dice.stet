// Random numbers that a seed repeats. Rain needs millions of them each second, and 32-bit
// arithmetic is much quicker in a page than the 64 bits that `random` uses.

pub type Dice { state: u32 }

pub fn Dice.new(seed: u32) -> Dice { Dice { state: seed *% 0x2c1b_3c6d } }

// Dice of their own, for something whose throws mustn't change what's thrown for anything else.
pub fn Dice.split(edit self) -> Dice { Dice(@throw()) }

fn Dice.throw(edit self) -> u32 {
  @state = @state +% 0x9e37_79b9
  scramble(@state)
}

// A number from 0 to `limit - 1`.
pub fn Dice.below(edit self, limit: Int) -> Int {
  require limit > 0
  claim 0 <= result < limit

  Int(@throw() >> 2) % limit
}

// A number from `-reach` to `reach`.
pub fn Dice.within(edit self, reach: u16) -> Int { @below(2 * Int(reach) + 1) - Int(reach) }

pub fn Dice.percent(edit self, chance: Int) -> Bool { @below(100) < chance }

// A number that looks random, and depends on `bits` alone.
pub fn scramble(bits: u32) -> u32 {
  first = (bits ^ (bits >> 16)) *% 0x21f0_aaad
  second = (first ^ (first >> 15)) *% 0x735a_2d97
  second ^ (second >> 15)
}
