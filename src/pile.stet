// Which cables lie on which, and which nearly do. Cables are known here by their turn in the laying
// order.
part encounters, recovery_lists, pile_proofs

import ./clearance { min_clearance }
import ./geometry { Point, Segment, meet, meet_past_start }
import ./plan { Anchor, BoxId, Plan }
import ./track { Track }

// A place where a cable lies on the one whose turn is `lower`.
pub data Crossing { lower: Size, at: Point }

// A place where a cable passes too close to the one whose turn is `earlier`, which it never
// crosses.
pub data NearMiss { earlier: Size, at: Point }

// Both lists have an entry for each turn. `beneath` has the crossings at which that cable is on
// top, and `beside` has one place for each earlier cable that it nearly misses.
pub type Pile {
  pub readonly beneath: List<List<Crossing>>,
  pub readonly beside: List<List<NearMiss>>,
}
  claim @beside.size == @beneath.size
  // **The cable laid later is on top.**
  claim every upper in 0..@beneath.size {
    every crossing in @beneath[upper] { crossing.lower < upper }
  }

  claim every later in 0..@beside.size {
    every miss in @beside[later] { miss.earlier < later }
  }

pub fn Pile.lies_on(self, upper: Size, lower: Size) -> Bool {
  @beneath.get(upper) is some(crossings) and crossings.any(crossing => crossing.lower == lower)
}

pub fn Pile.passes_near(self, later: Size, earlier: Size) -> Bool {
  @beside.get(later) is some(misses) and misses.any(miss => miss.earlier == earlier)
}
