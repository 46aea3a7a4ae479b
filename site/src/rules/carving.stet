// What's carved from a joint during service, and how a weight that doesn't fit is answered.
import json { Json }
import ./measures { PlateCount, Weight }

pub const lightest_plate = 50
pub const heaviest_plate = 1000

// The grams are those of all the plates together.
pub type Cut = served(plates: PlateCount, grams: Weight) | waste(grams: Weight)

pub data Carving { key id: Int, cut: Cut }

pub Cut is Json
pub Carving is Json

pub fn Cut.plates(self) -> Int {
  if self is :served(plates, _) { plates } else { 0 }
}

pub fn Cut.served_grams(self) -> Int {
  if self is :served(_, grams) { grams } else { 0 }
}

pub fn Cut.waste_grams(self) -> Int {
  if self is :waste(grams) { grams } else { 0 }
}

pub fn Cut.grams(self) -> Int { @served_grams() + @waste_grams() }

// The joint's claims are written with these too, so a slip in one wouldn't show there.
pub proof fn a_cut_counts_as_written(plates: PlateCount, grams: Weight) {
  spec served = Cut.served(plates, grams)
  spec waste = Cut.waste(grams)
  claim served.plates() == plates and served.served_grams() == grams and served.waste_grams() == 0
  claim waste.plates() == 0 and waste.served_grams() == 0 and waste.waste_grams() == grams
}

// The nearest weight that would have been taken in place of one that's refused.
pub type Fit = at_most(grams: Int) | at_least(grams: Int) | no_weight

// This is none if `grams` itself is within the bounds.
pub fn nearest_fit(grams: Int, least: Int, most: Int) -> Fit? {
  if least > most { return :no_weight }
  if grams > most { return :at_most(most) }
  if grams < least { return :at_least(least) }
  none
}
