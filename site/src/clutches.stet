// A clock's clutches, and the slips that they can make. A `clutch` is always a number, from 0 for
// A, and its `limits` say what it can do.
import ./train { Gear, is_connected, is_end_gear }

// A worn clutch lets at least `least` teeth by, and drops back by itself after `most`. It has to
// leave a choice of lengths, since slips that are all of one length may never reach some teeth.
// A pinned clutch is good for one slip.
pub data Limits { least: Size = 1, most: Size? = none, is_pinned: Bool = false }
  where 1 <= least and (if most is some(limit) { least < limit } else { true })

pub spec fn Limits.allows(self, slip: Int) -> Bool { @least <= slip <= (@most else slip) }

// Whatever its limits, a clutch slips at least a tooth, and the player has a say in how far.
claim every limits: Limits {
  not limits.allows(0) and limits.allows(limits.least) and limits.allows(limits.least + 1)
}

// The limits of A, and of any B and C. A is never pinned, so there's always one to use.
pub type Clutches = List<Limits> where 1 <= it.size <= 3 and not it[0].is_pinned

pub fn letter(clutch: Int) -> Str { ["A", "B", "C"][clutch] }

// The clutches are on a train's last gears, in order.
pub fn gear_of(gears: [Gear], clutches: Clutches, clutch: Int) -> Int {
  gears.size - clutches.size + clutch
}

pub fn are_on_end_gears(gears: [Gear], clutches: Clutches) -> Bool {
  for clutch in 0..clutches.size {
    if not is_end_gear(gears, gear_of(gears, clutches, clutch)) { return false }
  }

  true
}

pub data Slip { clutch: Int, teeth: Int }

pub spec fn lengths(slips: [Slip]) -> [Int] { slips.map(slip => slip.teeth) }

pub spec fn times_used(slips: [Slip], clutch: Int) -> Int {
  slips.count(slip => slip.clutch == clutch)
}

pub spec fn teeth_slipped_by(slips: [Slip], clutch: Int) -> Int {
  slips.sum(slip => if slip.clutch == clutch { slip.teeth } else { 0 })
}

pub fn is_spent(clutches: Clutches, made: [Slip], clutch: Int) -> Bool {
  require 0 <= clutch < clutches.size
  claim result == (clutches[clutch].is_pinned and times_used(made, clutch) > 0)

  clutches[clutch].is_pinned and made.any(slip => slip.clutch == clutch)
}

pub spec fn keeps_to_limits(clutches: Clutches, slip: Slip) -> Bool {
  0 <= slip.clutch < clutches.size and clutches[slip.clutch].allows(slip.teeth)
}

pub spec fn uses_pins_once(clutches: Clutches, slips: [Slip]) -> Bool {
  every clutch, limits in clutches {
    if limits.is_pinned { times_used(slips, clutch) <= 1 }
  }
}

// Whether the clutches can make these slips, after those that they've `made` already.
pub spec fn can_make(clutches: Clutches, made: [Slip], slips: [Slip]) -> Bool {
  uses_pins_once(clutches, slips) and every slip in slips {
    keeps_to_limits(clutches, slip) and not is_spent(clutches, made, slip.clutch)
  }
}
