// What the foreman writes in a block's log.
import time { Date }
import ./measures { Cuboid, Cut, Price, Rate, Volume }

// Stone that's thrown away whole is lost for one of these reasons. Blade loss isn't among them,
// since it's never entered. It follows from the cuts.
pub type Cause = shape | flaws

pub type Count = Int where 0 <= it <= 5000, "Enter a whole number from 0 to 5000."

// Some of a batch's slabs.
pub type Slabs = Int where it >= 0, "Enter a whole number of slabs."

// A run of slabs of one size. `piece` is the entry that set aside the piece they were cut from, or
// none if they came from the block itself.
pub data Sawing { cut: Cut, good: Count, cracked: Count, piece: Int? = none }

pub fn Sawing.sound_stone(self) -> Volume { @good * @cut.bite() }

pub fn Sawing.cracked_stone(self) -> Volume { @cracked * @cut.bite() }

pub fn Sawing.stone(self) -> Volume { @sound_stone() + @cracked_stone() }

// A reject costs a pass of the blade, just as a good slab does.
pub fn Sawing.slurry(self) -> Volume { (@good + @cracked) * @cut.slurry_volume() }

pub data Lump { size: Cuboid, cause: Cause }

// `batch` is the entry that logged the sawing, and `rate` is for a square foot.
pub data SlabSale { batch: Int, count: Count, rate: Rate }

pub data PieceSale { piece: Int, amount: Price }

pub data Scrapping { piece: Int, cause: Cause }

pub type Work =
  | sawn(Sawing)
  | set_aside(Cuboid)
  | discarded(Lump)
  | finished(Cause)  // Whatever is still uncut is written off.
  | slabs_sold(SlabSale)
  | piece_sold(PieceSale)
  | piece_scrapped(Scrapping)

// The stone that the foreman measured off the block. Finishing has no measurements.
pub fn Work.measured(self) -> Volume {
  match self {
    :sawn(sawing) => if sawing.piece is none { sawing.stone() } else { 0 }
    :set_aside(size) => size.volume()
    :discarded(lump) => lump.size.volume()
    else => 0
  }
}

// The piece that the work saws, sells or scraps.
pub spec fn Work.piece(self) -> Int? {
  match self {
    :sawn(sawing) => sawing.piece
    :piece_sold(sale) => sale.piece
    :piece_scrapped(scrapping) => scrapping.piece
    else => none
  }
}

pub data Entry { key id: Int, day: Date, work: Work }

// The same entry, with a new id for itself and for the entry that it names.
pub fn Entry.renumbered(self, new_id: fn(Int) -> Int) -> Entry {
  work: Work = match @work {
    :sawn(sawing) => :sawn(Sawing { ..sawing, piece: sawing.piece.map(new_id) })
    :slabs_sold(sale) => :slabs_sold(SlabSale { ..sale, batch: new_id(sale.batch) })
    :piece_sold(sale) => :piece_sold(PieceSale { ..sale, piece: new_id(sale.piece) })
    :piece_scrapped(scrap) => :piece_scrapped(Scrapping { ..scrap, piece: new_id(scrap.piece) })
    :set_aside(_) | :discarded(_) | :finished(_) => @work
  }

  Entry { id: new_id(@id), day: @day, work }
}
