// Slabs of one size that one entry made, and where each of them is now.
import time { Date }
import ./entry { Fault, Place, Sawing, Slabs }
import ./measures { Cut, Volume }

pub type Batch {
  pub readonly day: Date,
  pub readonly cut: Cut,
  pub readonly made: Slabs,
  pub readonly in_stock: Slabs,
  pub readonly sold: Slabs = 0,
  pub readonly rejects: Slabs = 0,
  pub readonly broken: Slabs = 0,  // In handling.
}
  // Every slab is in just one place.
  claim @made == @in_stock + @sold + @rejects + @broken

pub spec fn count_in(held: Batch?, place: Place) -> Int {
  batch = held else return 0
  match place {
    :in_stock => batch.in_stock
    :sold => batch.sold
    :rejects => batch.rejects
    :broken => batch.broken
  }
}

pub fn Batch.sawn(day: Date, sawing: Sawing) -> Batch {
  Sawing { cut, good, cracked, .. } = sawing
  Batch { day, cut, made: good + cracked, in_stock: good, rejects: cracked }
}

pub fn Batch.after_sale(self, count: Slabs) -> Batch {
  require count <= @in_stock

  Batch { ..self, in_stock: @in_stock - count, sold: @sold + count }
}

pub fn Batch.after_breakage(self, count: Slabs, fault: Fault) -> Batch {
  require count <= @in_stock

  match fault {
    :hidden_crack => Batch { ..self, in_stock: @in_stock - count, rejects: @rejects + count }
    :handling => Batch { ..self, in_stock: @in_stock - count, broken: @broken + count }
  }
}

pub fn Batch.good(self) -> Slabs { @in_stock + @sold }

// These three are in square centimetres.
pub fn Batch.good_area(self) -> Int { @good() * @cut.area() }

fn Batch.cracked_area(self) -> Int { @rejects * @cut.area() }

fn Batch.lost_area(self) -> Int { @broken * @cut.area() }

// These four are the batch's part of its block's tally.
pub fn Batch.slabs(self) -> Volume { @good_area() * @cut.thickness.units * 10 }

pub fn Batch.flaws(self) -> Volume { @cracked_area() * @cut.thickness.units * 10 }

pub fn Batch.lost(self) -> Volume { @lost_area() * @cut.thickness.units * 10 }

pub fn Batch.slurry(self) -> Volume {
  (@good_area() + @cracked_area() + @lost_area()) * @cut.kerf.units * 10
}

// These two are the same stone as its quarry is judged, where a slab goes with its cut.
// What the yard lost was sound.
pub fn Batch.sound_stone(self) -> Volume { @with_cut(@good_area() + @lost_area()) }

pub fn Batch.cracked_stone(self) -> Volume { @with_cut(@cracked_area()) }

fn Batch.with_cut(self, area: Int) -> Volume {
  area * (@cut.thickness.units + @cut.kerf.units) * 10
}
