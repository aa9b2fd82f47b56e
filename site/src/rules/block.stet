// A block is what was bought and everything that has been logged since. Its ledger is never saved
// or corrected by itself, but is always what posting the log gives.
import json { Json }
import time { Date }
import unicode
import ./batch { Batch, count_in }
import ./entry { Entry, Place, Work }
import ./ledger { Ledger, Piece, Refusal, is_posted }
import ./logged
import ./measures { Cuboid, Price, Rupees, Weight }
import ./money { nearest }
import ./tally { Tally }

part proofs/block

pub type Mark = Text
  where not unicode.trim(it).is_empty() and it.char_count() <= 16, "Enter 1 to 16 characters."

pub type QuarryName = Text
  where not unicode.trim(it).is_empty() and it.char_count() <= 40,
    "Enter a name of 1 to 40 characters."

// `mark` is the number painted on the block. The price and the freight are for a tonne.
pub data Purchase {
  mark: Mark,
  quarry: QuarryName,
  bought_on: Date,
  weight: Weight,
  price: Price,
  freight: Price,
  size: Cuboid,
}

pub fn Purchase.stone_cost(self) -> Rupees { money.price_of_weight(@weight, @price) }

pub fn Purchase.freight_cost(self) -> Rupees { money.price_of_weight(@weight, @freight) }

pub fn Purchase.delivered_cost(self) -> Rupees {
  claim result.units
    == nearest(@price.units * @weight.units, 1000) + nearest(@freight.units * @weight.units, 1000)

  @stone_cost() + @freight_cost()
}

// The ledger that a log gives. It's none if one of its entries isn't allowed where it stands.
pub spec fn ledger_for(purchase: Purchase, log: [Entry]) -> Ledger? {
  // No two entries share an id, so a correction or a removal names at most one.
  claim if result is not none {
    every j in 0..log.size {
      every i in 0..j { log[i].id < log[j].id }
    }
  }

  last = log.last() else return Ledger(purchase.size, purchase.bought_on)
  earlier = log[..log.size - 1]
  if last.id <= (earlier.last()?.id else 0) { return none }
  (try ledger_for(purchase, earlier)).after(last)
}

pub type Block {
  pub readonly id: Text,
  pub readonly purchase: Purchase,
  pub readonly entries: List<Entry>,
  pub readonly ledger: Ledger,
}
  claim identical(ledger_for(@purchase, @entries), some(@ledger))
  claim @ledger.size == @purchase.size
  // Until the foreman finishes a block, all the stone that hasn't been measured off it is uncut.
  claim @entries.any(entry => entry.work is :finished(_))
    or @ledger.uncut == @purchase.size.volume() - @entries.sum(entry => entry.work.measured())

pub fn Block.new(id: Str, purchase: Purchase) -> Block {
  Block { id, purchase, entries: [], ledger: Ledger(purchase.size, purchase.bought_on) }
}

// Each kind of stone in a ledger is as much as the log says.
pub spec fn has_stone_of(ledger: Ledger, purchase: Purchase, log: [Entry]) -> Bool {
  whole = purchase.size.volume()
  ledger.uncut == logged.uncut(whole, log)
    and ledger.sound_stone() == logged.sound_stone(log)
    and ledger.cracked_stone() == logged.cracked_stone(log)
    and ledger.slabs() == logged.slabs(log)
    and ledger.slurry() == logged.slurry(log)
    and ledger.lost() == logged.shifted(log).lost
    and ledger.misshapen == logged.thrown_away(whole, log, :shape)
    and ledger.flawed == logged.thrown_away(whole, log, :flaws)
    and every id: Int { ledger.left_in(id) == logged.left_in(log, id) }
}

// A ledger has a batch or a piece for just the entries that made one, with just what the log
// then did to it.
spec fn has_stock_of(ledger: Ledger, log: [Entry]) -> Bool {
  (every entry in log {
    if entry.work is :sawn(_) | :cut_down(_) { ledger.batches.has(entry.id) }
  })
    and (every entry in log {
      if entry.work is :set_aside(_) { ledger.pieces.has(entry.id) }
    })
    and (every id: Int { ledger.batches.get(id)?.day == logged.made_on(log, id) })
    and (every id: Int { ledger.batches.get(id)?.cut == logged.cut_of(log, id) })
    and (every id, piece in ledger.pieces {
      log.has(Entry { id, day: piece.day, work: :set_aside(piece.size) })
    })
    and (every id: Int {
      every place: Place {
        count_in(ledger.batches.get(id), place) == logged.slabs_in(log, id, place)
      }
    })
    and every id: Int {
      (ledger.pieces.get(id)?.is_sold else false) == logged.is_sold(log, id)
    }
}

pub proof fn follows_its_log(block: Block) {
  claim has_stone_of(block.ledger, block.purchase, block.entries)
  claim has_stock_of(block.ledger, block.entries)

  ledger_follows_log(block.purchase, block.entries, block.ledger)
}

pub fn Block.tally(self) -> Tally {
  spec whole = @purchase.size.volume()
  spec measured = @entries.sum(entry => entry.work.measured())
  claim result.slabs
      + result.pieces
      + result.blade
      + result.shape
      + result.flaws
      + result.lost
      + result.uncut
    == whole
  claim if not @entries.any(entry => entry.work is :finished(_)) {
    result.uncut == whole - measured
      and result.blade + result.shape + result.flaws + result.lost <= measured
  }

  // Every line is what the log says. That leaves just one amount for the pieces.
  claim result.uncut == logged.uncut(whole, @entries)
  claim result.slabs == logged.slabs(@entries)
  claim result.blade == logged.slurry(@entries)
  claim result.lost == logged.shifted(@entries).lost
  claim result.shape == logged.thrown_away(whole, @entries, :shape)
  claim result.flaws == logged.thrown_away(whole, @entries, :flaws) + logged.rejects(@entries)

  proof follows_its_log(self)
  @ledger.tally()
}

// The stone that no entry has measured. It's what is uncut, or else what finishing wrote off.
pub fn Block.unmeasured(self) -> Int {
  @purchase.size.volume() - @entries.sum(entry => entry.work.measured())
}

// These two are for an id that's in the log, which the ledger has checked.
pub fn Block.batch(self, id: Int) -> Batch { @ledger.batches.get(id) else panic("no such batch") }

pub fn Block.piece(self, id: Int) -> Piece { @ledger.pieces.get(id) else panic("no such piece") }

pub fn Block.takings_from(self, work: Work) -> Rupees {
  match work {
    :slabs_sold(sale) => money.price_of_area(sale.count * @batch(sale.batch).cut.area(), sale.rate)
    :piece_sold(sale) => sale.amount
    else => 0
  }
}

pub table Stage | label: Str {
  waiting       | "Not sawn"
  sawing        | "Partly sawn"
  finished      | "Finished"
}

pub fn Block.stage(self) -> Stage {
  if @ledger.uncut == 0 { return :finished }
  if @entries.is_empty() { :waiting } else { :sawing }
}

// An entry that can't stand, and why. After a correction it may be a later one than was changed.
pub data Conflict { entry: Entry, refusal: Refusal }

fn Block.append(edit self, entry: Entry) {
  claim if fails { identical(self, old self) } else { @entries == old @entries + [entry] }
  claim @purchase == old @purchase and @id == old @id
  claim succeeds == (ledger_for(old @purchase, old @entries + [entry]) is not none)

  if entry.id <= @last_id() { fail Conflict { entry, refusal: :id_taken } }
  @ledger.post(entry) catch refusal { fail Conflict { entry, refusal } }
  @entries.push(entry)
}

fn Block.last_id(self) -> Int { @entries.last()?.id else 0 }

fn Block.next_id(self) -> Int { @last_id() + 1 }

pub fn replay(id: Str, purchase: Purchase, entries: [Entry]) -> Block {
  claim succeeds == (ledger_for(purchase, entries) is not none)
  claim if succeeds {
    result.id == id and result.purchase == purchase and result.entries == entries
  }

  var block = Block(id, purchase)
  for entry in entries { block.append(entry) }
  block
}

pub type Change =
  | log(day: Date, work: Work)
  | correct(Entry)
  | strike(id: Int)
  | correct_purchase(Purchase)

// The log that a change asks for.
spec fn Block.log_after(self, change: Change) -> [Entry] {
  match change {
    :log(day, work) => @entries + [Entry { id: @next_id(), day, work }]
    :correct(new) => @entries.map(entry => if entry.id == new.id { new } else { entry })
    :strike(id) => @entries.filter(entry => entry.id != id)
    :correct_purchase(_) => @entries
  }
}

pub fn Block.apply(edit self, change: Change) {
  spec wanted = (old self).log_after(change)
  spec bought = if change is :correct_purchase(new) { new } else { old @purchase }
  claim succeeds == (ledger_for(bought, wanted) is not none)
  claim if fails { identical(self, old self) } else { @purchase == bought and @entries == wanted }
  claim @id == old @id

  // A new entry needs only the stone for it.
  claim if change is :log(day, work) {
    succeeds == (old @ledger).allows(Entry { id: (old self).next_id(), day, work })
  }

  // No entry is lost or altered, but for the one that the change names.
  claim every entry in old @entries {
    @entries.has(entry)
      or change == :strike(entry.id)
      or (change is :correct(new) and new.id == entry.id)
  }

  match change {
    :log(day, work) => @append(Entry { id: @next_id(), day, work })
    :correct(corrected) => {
      entries = @entries.map(entry => if entry.id == corrected.id { corrected } else { entry })
      self = replay(@id, @purchase, entries)
    }
    :strike(id) => self = replay(@id, @purchase, @entries.filter(entry => entry.id != id))
    :correct_purchase(purchase) => self = replay(@id, purchase, @entries)
  }
}

// No log is this long, so the id comes from a backup that was edited, and the next may not exist.
pub fn Block.is_short_of_ids(self) -> Bool { @last_id() > 1_000_000_000_000 }

// The same block, with its log numbered from 1.
pub fn Block.renumbered(self) -> Block {
  var numbers = Map<Int, Int>()
  for i, entry in @entries { numbers[entry.id] = i + 1 }
  log = @entries.map(entry => entry.renumbered(id => numbers.get(id) else panic("it's in the log")))
  replay(@id, @purchase, log) catch _ { panic("no entry depends on its number") }
}

pub data SavedBlock { id: Text, purchase: Purchase, entries: List<Entry> }

// Loading posts the log again, so a saved block that breaks the rules is refused.
pub Block is StandIn {
  fn stand_in(self) -> SavedBlock {
    SavedBlock { id: @id, purchase: @purchase, entries: @entries }
  }

  fn from_stand_in(take saved: SavedBlock) -> Block? {
    replay(saved.id, saved.purchase, saved.entries) catch _ { return none }
  }
}

pub Block is Json
