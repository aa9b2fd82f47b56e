// A block is what was bought and everything that has been logged since. Its ledger is never saved
// or corrected by itself, but is always what posting the log gives.
import json { Json }
import time { Date }
import unicode
import ./entry { Entry, Work }
import ./ledger { Batch, Ledger, Piece, Refusal }
import ./measures { Cuboid, Price, Rupees, Weight }
import ./money
import ./tally { Tally }

pub type Mark = Text
  where not unicode.trim(it).is_empty() and it.char_count() <= 16, "Enter 1 to 16 characters."

pub type QuarryName = Text
  where not unicode.trim(it).is_empty() and it.char_count() <= 40,
    "Enter a name of 1 to 40 characters."

// `mark` is the number painted on the block. The price and the freight are for a tonne.
pub data Purchase {
  mark: Mark,
  quarry: QuarryName,
  bought_on: Date,
  weight: Weight,
  price: Price,
  freight: Price,
  size: Cuboid,
}

pub fn Purchase.stone_cost(self) -> Rupees { money.price_of_weight(@weight, @price) }

pub fn Purchase.freight_cost(self) -> Rupees { money.price_of_weight(@weight, @freight) }

pub type Block {
  pub readonly id: Text,
  pub readonly purchase: Purchase,
  pub readonly entries: List<Entry>,
  pub readonly ledger: Ledger,
}
  claim @ledger.size == @purchase.size
  // Until the foreman finishes a block, all the stone that hasn't been measured off it is uncut.
  claim @entries.any(entry => entry.work is :finished(_))
    or @ledger.uncut == @purchase.size.volume() - @entries.sum(entry => entry.work.measured())

pub fn Block.new(id: Str, purchase: Purchase) -> Block {
  Block { id, purchase, entries: [], ledger: Ledger(purchase.size, purchase.bought_on) }
}

pub fn Block.tally(self) -> Tally {
  spec whole = @purchase.size.volume()
  spec measured = @entries.sum(entry => entry.work.measured())
  claim result.slabs + result.pieces + result.blade + result.shape + result.flaws + result.uncut
    == whole
  claim if not @entries.any(entry => entry.work is :finished(_)) {
    result.uncut == whole - measured and result.blade + result.shape + result.flaws <= measured
  }

  @ledger.tally()
}

// The stone that no entry has measured. It's what is uncut, or else what finishing wrote off.
pub fn Block.unmeasured(self) -> Int {
  @purchase.size.volume() - @entries.sum(entry => entry.work.measured())
}

// These two are for an id that's in the log, which the ledger has checked.
pub fn Block.batch(self, id: Int) -> Batch { @ledger.batches.get(id) else panic("no such batch") }

pub fn Block.piece(self, id: Int) -> Piece { @ledger.pieces.get(id) else panic("no such piece") }

pub fn Block.takings_from(self, work: Work) -> Rupees {
  match work {
    :slabs_sold(sale) =>
      money.price_of_area(sale.count * @batch(sale.batch).sawing.cut.area(), sale.rate)
    :piece_sold(sale) => sale.amount
    else => 0
  }
}

pub table Stage | label: Str {
  waiting       | "Not sawn"
  sawing        | "Partly sawn"
  finished      | "Finished"
}

pub fn Block.stage(self) -> Stage {
  if @ledger.uncut == 0 { return :finished }
  if @entries.is_empty() { :waiting } else { :sawing }
}

// An entry that can't stand, and why. After a correction it may be a later one than was changed.
pub data Conflict { entry: Entry, refusal: Refusal }

fn Block.append(edit self, entry: Entry) {
  claim if fails { identical(self, old self) } else { @entries == old @entries + [entry] }
  claim @purchase == old @purchase

  if entry.id < @next_id() { fail Conflict { entry, refusal: :id_taken } }
  @ledger.post(entry) catch refusal { fail Conflict { entry, refusal } }
  @entries.push(entry)
}

fn Block.next_id(self) -> Int { (@entries.last()?.id else 0) + 1 }

pub fn replay(id: Str, purchase: Purchase, entries: [Entry]) -> Block {
  claim if succeeds { result.purchase == purchase and result.entries == entries }

  var block = Block(id, purchase)
  for entry in entries { block.append(entry) }
  block
}

pub type Change =
  | log(day: Date, work: Work)
  | correct(Entry)
  | strike(id: Int)
  | correct_purchase(Purchase)

pub fn Block.apply(edit self, change: Change) {
  claim if fails { identical(self, old self) }

  match change {
    :log(day, work) => @append(Entry { id: @next_id(), day, work })
    :correct(corrected) => {
      entries = @entries.map(entry => if entry.id == corrected.id { corrected } else { entry })
      self = replay(@id, @purchase, entries)
    }
    :strike(id) => self = replay(@id, @purchase, @entries.filter(entry => entry.id != id))
    :correct_purchase(purchase) => self = replay(@id, purchase, @entries)
  }
}

pub data SavedBlock { id: Text, purchase: Purchase, entries: List<Entry> }

// Loading posts the log again, so a saved block that breaks the rules is refused.
pub Block is StandIn {
  fn stand_in(self) -> SavedBlock {
    SavedBlock { id: @id, purchase: @purchase, entries: @entries }
  }

  fn from_stand_in(take saved: SavedBlock) -> Block? {
    replay(saved.id, saved.purchase, saved.entries) catch _ { return none }
  }
}

pub Block is Json
