// Slabs of one size that one entry made, and where each of them is now.
import time { Date }
import ./entry { Cutting, Fault, Pile, Place, Sawing, Slabs }
import ./measures { Cut, Volume }

// In square centimetres, of the batch's thickness.
type Area = Int where it >= 0

pub type Batch {
  pub readonly day: Date,
  pub readonly cut: Cut,
  pub readonly made: Slabs,
  pub readonly in_stock: Slabs,
  pub readonly sold: Slabs = 0,
  pub readonly rejects: Slabs = 0,
  pub readonly broken: Slabs = 0,  // In handling.
  pub readonly cut_down: Slabs = 0,
  cracked_offcuts: Area = 0,  // From rejects that were cut down.
  lost_offcuts: Area = 0,     // From good and broken slabs.
}
  // Every slab is in just one place.
  claim @made == @in_stock + @sold + @rejects + @broken + @cut_down

pub spec fn count_in(held: Batch?, place: Place) -> Int {
  batch = held else return 0
  match place {
    :in_stock => batch.in_stock
    :sold => batch.sold
    :rejects => batch.rejects
    :broken => batch.broken
    :cut_down => batch.cut_down
  }
}

pub fn Batch.sawn(day: Date, sawing: Sawing) -> Batch {
  Sawing { cut, good, cracked, .. } = sawing
  Batch { day, cut, made: good + cracked, in_stock: good, rejects: cracked }
}

pub fn Batch.after_sale(self, count: Slabs) -> Batch {
  require count <= @in_stock

  Batch { ..self, in_stock: @in_stock - count, sold: @sold + count }
}

pub fn Batch.after_breakage(self, count: Slabs, fault: Fault) -> Batch {
  require count <= @in_stock

  match fault {
    :hidden_crack => Batch { ..self, in_stock: @in_stock - count, rejects: @rejects + count }
    :handling => Batch { ..self, in_stock: @in_stock - count, broken: @broken + count }
  }
}

pub fn Batch.count(self, pile: Pile) -> Slabs {
  match pile {
    :good => @in_stock
    :rejects => @rejects
    :broken => @broken
  }
}

// Returns what's left of this batch, which keeps the offcuts, and the batch of smaller slabs.
pub fn Batch.after_cutting(self, day: Date, cutting: Cutting) -> (Batch, Batch) {
  require cutting.count <= @count(cutting.pile)
  require cutting.per_slab <= @cut.room_for(cutting.length, cutting.width)

  (count, made, cut) = (cutting.count, cutting.made(), cutting.new_cut(@cut))
  offcuts = count * (@cut.area() - cutting.per_slab * cut.area())
  var rest = self
  rest.cut_down += count
  match cutting.pile {
    :good => rest.in_stock -= count
    :rejects => rest.rejects -= count
    :broken => rest.broken -= count
  }

  if cutting.pile == :rejects {
    rest.cracked_offcuts += offcuts
  } else {
    rest.lost_offcuts += offcuts
  }

  (rest, Batch { day, cut, made, in_stock: made })
}

pub fn Batch.good(self) -> Slabs { @in_stock + @sold }

pub fn Batch.good_area(self) -> Area { @good() * @cut.area() }

fn Batch.cracked_area(self) -> Area { @rejects * @cut.area() + @cracked_offcuts }

fn Batch.lost_area(self) -> Area { @broken * @cut.area() + @lost_offcuts }

// These four are the batch's part of its block's tally.
pub fn Batch.slabs(self) -> Volume { @good_area() * @cut.thickness.units * 10 }

pub fn Batch.flaws(self) -> Volume { @cracked_area() * @cut.thickness.units * 10 }

pub fn Batch.lost(self) -> Volume { @lost_area() * @cut.thickness.units * 10 }

pub fn Batch.slurry(self) -> Volume {
  (@good_area() + @cracked_area() + @lost_area()) * @cut.kerf.units * 10
}

// These two are the same stone as its quarry is judged, where a slab goes with its cut.
// What the yard lost was sound.
pub fn Batch.sound_stone(self) -> Volume { @with_cut(@good_area() + @lost_area()) }

pub fn Batch.cracked_stone(self) -> Volume { @with_cut(@cracked_area()) }

fn Batch.with_cut(self, area: Area) -> Volume {
  area * (@cut.thickness.units + @cut.kerf.units) * 10
}
