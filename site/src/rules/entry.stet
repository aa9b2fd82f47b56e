// What the foreman writes in a block's log.
import time { Date }
import ./measures { Centimetres, Cuboid, Cut, Price, Rate, Volume }

// Stone that's thrown away whole is lost for one of these reasons. Blade loss isn't among them,
// since it's never entered. It follows from the cuts.
pub type Cause = shape | flaws

pub type Count = Int where 0 <= it <= 5000, "Enter a whole number from 0 to 5000."

// Some of a batch's slabs. One that's cut down from another can have far more than a Count.
pub type Slabs = Int where it >= 0, "Enter a whole number of slabs."

// A run of slabs of one size. `piece` is the entry that set aside the piece they were cut from, or
// none if they came from the block itself.
pub data Sawing { cut: Cut, good: Count, cracked: Count, piece: Int? = none }

pub fn Sawing.sound_stone(self) -> Volume { @good * @cut.bite() }

pub fn Sawing.cracked_stone(self) -> Volume { @cracked * @cut.bite() }

pub fn Sawing.stone(self) -> Volume { @sound_stone() + @cracked_stone() }

// A reject costs a pass of the blade, just as a good slab does.
pub fn Sawing.slurry(self) -> Volume { (@good + @cracked) * @cut.slurry_volume() }

pub data Lump { size: Cuboid, cause: Cause }

// `batch` is the entry that made the slabs, here and below. `rate` is for a square foot.
pub data SlabSale { batch: Int, count: Slabs, rate: Rate }

pub data PieceSale { piece: Int, amount: Price }

pub data Scrapping { piece: Int, cause: Cause }

// A hidden crack is the quarry's fault, and handling is the yard's.
pub type Fault = hidden_crack | handling

pub data Breakage { batch: Int, count: Slabs, fault: Fault }

// The slabs of a batch that are still in the yard. The broken ones were broken in handling.
pub type Pile = good | rejects | broken

// Each of `count` slabs gives `per_slab` smaller ones, of `length` by `width`.
pub data Cutting {
  batch: Int,
  pile: Pile,
  count: Slabs,
  length: Centimetres,
  width: Centimetres,
  per_slab: Slabs,
}

pub fn Cutting.made(self) -> Slabs { @count * @per_slab }

// The smaller slabs keep the thickness and the saw cut of those that they're cut from.
pub fn Cutting.new_cut(self, from: Cut) -> Cut { Cut { ..from, length: @length, width: @width } }

pub type Work =
  | sawn(Sawing)
  | set_aside(Cuboid)
  | discarded(Lump)
  | finished(Cause)  // Whatever is still uncut is written off.
  | slabs_sold(SlabSale)
  | piece_sold(PieceSale)
  | piece_scrapped(Scrapping)
  | slabs_broke(Breakage)
  | cut_down(Cutting)

// The stone that the foreman measured off the block. Finishing has no measurements.
pub fn Work.measured(self) -> Volume {
  match self {
    :sawn(sawing) => if sawing.piece is none { sawing.stone() } else { 0 }
    :set_aside(size) => size.volume()
    :discarded(lump) => lump.size.volume()
    else => 0
  }
}

// The piece that the work saws, sells or scraps.
pub spec fn Work.piece(self) -> Int? {
  match self {
    :sawn(sawing) => sawing.piece
    :piece_sold(sale) => sale.piece
    :piece_scrapped(scrapping) => scrapping.piece
    else => none
  }
}

// The batch that the work takes slabs from.
pub fn Work.batch(self) -> Int? {
  match self {
    :slabs_sold(sale) => sale.batch
    :slabs_broke(breakage) => breakage.batch
    :cut_down(cutting) => cutting.batch
    else => none
  }
}

// Stone that leaves the good slabs after they were sawn, for a block's flaws or as lost in the
// yard. It's below zero for stone that's saved. `cracked` is the same stone as `flaws`, with its
// share of the saw's cut.
pub spec data Shift { flaws: Int = 0, cracked: Int = 0, lost: Int = 0 }

// `from` is the size of the slabs that the work takes.
pub spec fn Work.shift(self, from: Cut?) -> Shift {
  slab = from else return Shift {}
  match self {
    :slabs_broke(Breakage { count, fault: :hidden_crack, .. }) => Shift {
      flaws: count * slab.slab_volume(),
      cracked: count * slab.bite(),
    }
    :slabs_broke(Breakage { count, fault: :handling, .. }) => Shift {
      lost: count * slab.slab_volume(),
    }
    :cut_down(cutting) => {
      small = cutting.new_cut(slab)
      saved = cutting.count * cutting.per_slab * small.slab_volume()
      match cutting.pile {
        :good => Shift { lost: cutting.count * slab.slab_volume() - saved }
        :rejects => Shift {
          flaws: -saved,
          cracked: -cutting.count * cutting.per_slab * small.bite(),
        }
        :broken => Shift { lost: -saved }
      }
    }
    else => Shift {}
  }
}

pub data Entry { key id: Int, day: Date, work: Work }

// Everywhere that a slab can be.
pub spec type Place = in_stock | sold | rejects | broken | cut_down

pub spec fn Pile.place(self) -> Place {
  match self {
    :good => :in_stock
    :rejects => :rejects
    :broken => :broken
  }
}

// How many slabs the entry puts in one place of one batch. It's below zero if it takes them away.
pub spec fn Entry.moves(self, batch: Int, place: Place) -> Int {
  match @work {
    :sawn(sawing) if @id == batch => match place {
      :in_stock => sawing.good
      :rejects => sawing.cracked
      else => 0
    }
    :slabs_sold(sale) if sale.batch == batch => moving(sale.count, :in_stock, :sold, place)
    :slabs_broke(broke) if broke.batch == batch => moving(
      broke.count,
      :in_stock,
      if broke.fault == :handling { :broken } else { :rejects },
      place,
    )
    :cut_down(cutting) if @id == batch => if place == :in_stock {
      cutting.count * cutting.per_slab
    } else {
      0
    }
    :cut_down(cutting) if cutting.batch == batch =>
      moving(cutting.count, cutting.pile.place(), :cut_down, place)
    else => 0
  }
}

spec fn moving(count: Int, from: Place, to: Place, place: Place) -> Int {
  if place == to { count } else if place == from { -count } else { 0 }
}

// The same entry, with a new id for itself and for the entry that it names.
pub fn Entry.renumbered(self, new_id: fn(Int) -> Int) -> Entry {
  work: Work = match @work {
    :sawn(sawing) => :sawn(Sawing { ..sawing, piece: sawing.piece.map(new_id) })
    :slabs_sold(sale) => :slabs_sold(SlabSale { ..sale, batch: new_id(sale.batch) })
    :piece_sold(sale) => :piece_sold(PieceSale { ..sale, piece: new_id(sale.piece) })
    :piece_scrapped(scrap) => :piece_scrapped(Scrapping { ..scrap, piece: new_id(scrap.piece) })
    :slabs_broke(broke) => :slabs_broke(Breakage { ..broke, batch: new_id(broke.batch) })
    :cut_down(cutting) => :cut_down(Cutting { ..cutting, batch: new_id(cutting.batch) })
    :set_aside(_) | :discarded(_) | :finished(_) => @work
  }

  Entry { id: new_id(@id), day: @day, work }
}
