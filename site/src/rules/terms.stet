// The yard's own figures, which are the same for every quarry.
import json { Json }
import ./measures { Cut, Price, Rate }

pub type Margin = Int where 0 <= it <= 90, "Enter a whole percentage from 0 to 90."
pub type Window = Int where 1 <= it <= 1000, "Enter a whole number from 1 to 1000."

pub data Terms {
  standard: Cut = Cut { length: 180, width: 60, thickness: 30, kerf: 7 },
  selling_rate: Rate = 75,   // For a square foot of standard slab.
  sawing_rate: Rate = 12,    // For a square foot, whether the slab comes out good or cracked.
  piece_rate: Price = 3000,  // For a cubic metre of the pieces that aren't priced as slabs.
  margin: Margin = 20,       // The profit that the yard wants, as a percentage of its slab sales.
  recent_blocks: Window = 4,
}

pub Terms is Json

pub fn Terms.has_starting_rates(self) -> Bool {
  start = Terms {}
  (@selling_rate, @sawing_rate, @margin) == (start.selling_rate, start.sawing_rate, start.margin)
}
