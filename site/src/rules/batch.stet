// Slabs of one size that one entry made, and where each of them is now.
import time { Date }
import ./entry { Breakage, Cutting, Pile, Place, Sawing, Shift, Slabs, Work }
import ./measures { Cut, Volume }

// In square centimetres. The limit is all that the largest sawing gives, and no batch has more.
type Area = Int where 0 <= it <= 10_000_000_000

// The offcuts of slabs that were cut down stay with their batch, as cracked or lost area.
pub type Batch {
  pub readonly day: Date,
  pub readonly cut: Cut,
  pub readonly made: Slabs,
  pub readonly in_stock: Slabs,
  pub readonly sold: Slabs = 0,
  pub readonly rejects: Slabs = 0,
  pub readonly broken: Slabs = 0,  // In handling.
  pub readonly cut_down: Slabs = 0,
  pub readonly good_area: Area,
  cracked_area: Area = 0,
  lost_area: Area = 0,
}
  // Every slab is in just one place.
  claim @made == @in_stock + @sold + @rejects + @broken + @cut_down
  claim @good_area == (@in_stock + @sold) * @cut.area()
  claim @cracked_area >= @rejects * @cut.area() and @lost_area >= @broken * @cut.area()

pub spec fn count_in(held: Batch?, place: Place) -> Int {
  batch = held else return 0
  match place {
    :in_stock => batch.in_stock
    :sold => batch.sold
    :rejects => batch.rejects
    :broken => batch.broken
    :cut_down => batch.cut_down
  }
}

// Whether `after` is the stone of `before`, with just that much of it moved.
pub spec fn is_shifted(before: [Batch], shift: Shift, after: [Batch]) -> Bool {
  after.sum(batch => batch.sound_stone())
      == before.sum(batch => batch.sound_stone()) - shift.cracked
    and after.sum(batch => batch.cracked_stone())
      == before.sum(batch => batch.cracked_stone()) + shift.cracked
    and after.sum(batch => batch.slabs())
      == before.sum(batch => batch.slabs()) - shift.flaws - shift.lost
    and after.sum(batch => batch.lost()) == before.sum(batch => batch.lost()) + shift.lost
    and after.sum(batch => batch.slurry()) == before.sum(batch => batch.slurry())
}

// What moves in one batch, and the batches that are made from it, is all that moves in its block.
pub proof fn one_batch_shifts(
  before: [Batch],
  after: [Batch],
  was: Batch,
  rest: Batch,
  new: [Batch],
  shift: Shift,
) {
  require is_shifted(before + [rest], Shift {}, after + [was])
  require is_shifted([was], shift, [rest] + new)
  claim is_shifted(before, shift, after + new)
}

pub fn Batch.sawn(day: Date, sawing: Sawing) -> Batch {
  Sawing { cut, good, cracked, .. } = sawing
  Batch {
    day,
    cut,
    made: good + cracked,
    in_stock: good,
    rejects: cracked,
    good_area: good * cut.area(),
    cracked_area: cracked * cut.area(),
  }
}

pub fn Batch.after_sale(self, count: Slabs) -> Batch {
  require count <= @in_stock

  Batch { ..self, in_stock: @in_stock - count, sold: @sold + count }
}

pub fn Batch.after_breakage(self, breakage: Breakage) -> Batch {
  require breakage.count <= @in_stock
  claim is_shifted([self], Work.slabs_broke(breakage).shift(@cut), [result])

  Breakage { count, fault, .. } = breakage
  area = count * @cut.area()
  (in_stock, good_area) = (@in_stock - count, @good_area - area)
  match fault {
    :hidden_crack => Batch {
      ..self,
      in_stock,
      good_area,
      rejects: @rejects + count,
      cracked_area: @cracked_area + area,
    }
    :handling => Batch {
      ..self,
      in_stock,
      good_area,
      broken: @broken + count,
      lost_area: @lost_area + area,
    }
  }
}

pub fn Batch.count(self, pile: Pile) -> Slabs {
  match pile {
    :good => @in_stock
    :rejects => @rejects
    :broken => @broken
  }
}

// Returns what's left of this batch, and the batch of smaller slabs.
pub fn Batch.after_cutting(self, day: Date, cutting: Cutting) -> (Batch, Batch) {
  require cutting.count <= @count(cutting.pile)
  require cutting.per_slab <= @cut.room_for(cutting.length, cutting.width)
  claim is_shifted([self], Work.cut_down(cutting).shift(@cut), [result.0, result.1])

  // Cutting down never makes stone.
  spec small = result.1
  claim small.made * small.cut.slab_volume() <= cutting.count * @cut.slab_volume()

  (count, made, cut) = (cutting.count, cutting.made(), cutting.new_cut(@cut))
  (taken, saved, cut_down) = (count * @cut.area(), made * cut.area(), @cut_down + count)
  prove saved <= taken
  rest = match cutting.pile {
    :good => Batch {
      ..self,
      cut_down,
      in_stock: @in_stock - count,
      good_area: @good_area - taken,
      lost_area: @lost_area + taken - saved,
    }
    :rejects => Batch {
      ..self,
      cut_down,
      rejects: @rejects - count,
      cracked_area: @cracked_area - saved,
    }
    :broken => Batch { ..self, cut_down, broken: @broken - count, lost_area: @lost_area - saved }
  }

  (rest, Batch { day, cut, made, in_stock: made, good_area: saved })
}

pub fn Batch.good(self) -> Slabs { @in_stock + @sold }

// These four are the batch's part of its block's tally.
pub fn Batch.slabs(self) -> Volume { @good_area * @cut.thickness.units * 10 }

pub fn Batch.flaws(self) -> Volume { @cracked_area * @cut.thickness.units * 10 }

pub fn Batch.lost(self) -> Volume { @lost_area * @cut.thickness.units * 10 }

pub fn Batch.slurry(self) -> Volume {
  (@good_area + @cracked_area + @lost_area) * @cut.kerf.units * 10
}

// These two are the same stone as its quarry is judged, where a slab goes with its cut.
// What the yard lost was sound.
pub fn Batch.sound_stone(self) -> Volume { (@good_area + @lost_area) * @pitch() }

pub fn Batch.cracked_stone(self) -> Volume { @cracked_area * @pitch() }

// The stone that the saw took for each square centimetre.
fn Batch.pitch(self) -> Volume { (@cut.thickness.units + @cut.kerf.units) * 10 }
