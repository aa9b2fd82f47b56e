// The state of one block's stone, which each entry in its log moves from one place to another.
import time { Date }
import ./batch { Batch, count_in, is_shifted, one_batch_shifts }
import ./entry {
  Breakage, Cause, Cutting, Entry, PieceSale, Pile, Place, Sawing, Scrapping, Shift, SlabSale,
  Slabs, Work,
}
import ./measures { Cuboid, Cut, Volume }
import ./tally { Tally }

// A reusable piece. Sawing takes from `left`, scrapping moves the rest to `scrapped`, and a sale
// changes neither.
pub data Piece {
  day: Date,
  size: Cuboid,
  left: Volume,
  scrapped: Volume = 0,
  is_sold: Bool = false,
}

pub fn Piece.is_in_stock(self) -> Bool { @left > 0 and not @is_sold }

// What's in stock, or else what went when the piece was sold or scrapped.
pub fn Piece.unsawn(self) -> Volume { @left + @scrapped }

pub fn Piece.is_whole(self) -> Bool { @unsawn() == @size.volume() }

pub type Refusal =
  | no_slabs
  | too_large
  | too_little_stone(needed: Int, left: Int)
  | already_finished
  | too_few_slabs(in_stock: Int)
  | too_few_rejects(left: Int)
  | too_few_broken(left: Int)
  | not_smaller
  | does_not_fit(most: Int)
  | not_in_stock
  | too_early(earliest: Date)
  | id_taken

// Batches and pieces are found by the id of the entry that made them.
pub type Ledger {
  pub readonly size: Cuboid,
  pub readonly bought_on: Date,
  pub readonly uncut: Volume,
  pub readonly batches: Map<Int, Batch> = Map(),
  pub readonly pieces: Map<Int, Piece> = Map(),
  pub readonly misshapen: Volume = 0,
  pub readonly flawed: Volume = 0,
}
  // No stone appears or disappears.
  claim @size.volume()
    == @uncut
      + @batches.values().sum(batch => batch.sound_stone())
      + @batches.values().sum(batch => batch.cracked_stone())
      + @pieces.values().sum(piece => piece.left)
      + @misshapen
      + @flawed

pub fn Ledger.new(size: Cuboid, bought_on: Date) -> Ledger {
  claim result.size == size and result.bought_on == bought_on and result.uncut == size.volume()

  Ledger { size, bought_on, uncut: size.volume() }
}

// The stone that gave good slabs, with their slurry, whatever the yard then lost of it.
pub spec fn Ledger.sound_stone(self) -> Int { @batches.values().sum(batch => batch.sound_stone()) }

// The stone that turned out cracked, with its slurry.
pub spec fn Ledger.cracked_stone(self) -> Int {
  @batches.values().sum(batch => batch.cracked_stone())
}

pub spec fn Ledger.pieces_left(self) -> Int { @pieces.values().sum(piece => piece.left) }

pub spec fn Ledger.slabs(self) -> Int { @batches.values().sum(batch => batch.slabs()) }

pub spec fn Ledger.lost(self) -> Int { @batches.values().sum(batch => batch.lost()) }

pub spec fn Ledger.slurry(self) -> Int { @batches.values().sum(batch => batch.slurry()) }

pub fn Ledger.tally(self) -> Tally {
  claim result.total() == @size.volume()
  claim result.uncut == @uncut and result.shape == @misshapen and result.pieces == @pieces_left()
  claim result.slabs == @slabs() and result.blade == @slurry() and result.lost == @lost()

  pieces = @pieces.values().sum(piece => piece.left)
  var tally = Tally { pieces, shape: @misshapen, flaws: @flawed, uncut: @uncut }

  batches = @batches.values()
  for i, batch in batches {
    invariant tally.uncut == @uncut and tally.shape == @misshapen and tally.pieces == @pieces_left()
    invariant tally.slabs == batches[..i].sum(done => done.slabs())
    invariant tally.blade == batches[..i].sum(done => done.slurry())
    invariant tally.lost == batches[..i].sum(done => done.lost())
    invariant tally.total()
        + batches[i..].sum(later => later.sound_stone())
        + batches[i..].sum(later => later.cracked_stone())
      == @size.volume()

    tally.slabs += batch.slabs()
    tally.flaws += batch.flaws()
    tally.lost += batch.lost()
    tally.blade += batch.slurry()
  }

  tally
}

pub spec fn Ledger.left_in(self, piece: Int) -> Int { @pieces.get(piece)?.left else 0 }

// How much of a piece there should be, once an entry has been posted.
spec fn left_after(before: Ledger, entry: Entry, piece: Int) -> Int {
  left = before.left_in(piece)
  match entry.work {
    :set_aside(size) if entry.id == piece => size.volume()
    :sawn(sawing) if sawing.piece == piece => left - sawing.sound_stone() - sawing.cracked_stone()
    :piece_scrapped(scrapping) if scrapping.piece == piece => 0
    else => left
  }
}

// How much stone an entry should throw away whole, for one cause.
spec fn thrown_away(before: Ledger, entry: Entry, cause: Cause) -> Int {
  match entry.work {
    :discarded(lump) if lump.cause == cause => lump.size.volume()
    :finished(given) if given == cause => before.uncut
    :piece_scrapped(scrapping) if scrapping.cause == cause => before.left_in(scrapping.piece)
    else => 0
  }
}

// The size of the slabs that some work takes.
pub spec fn Ledger.cut_for(self, work: Work) -> Cut? { @batches.get(try work.batch())?.cut }

// A sawing or a cutting makes a batch, which keeps its day and its size. An entry moves just the
// slabs that it says, in just the batch that it names.
spec fn is_batch_posted(before: Ledger, entry: Entry, id: Int, after: Batch?) -> Bool {
  was = before.batches.get(id)
  (every place: Place {
    count_in(after, place) == count_in(was, place) + entry.moves(id, place)
  })
    and match entry.work {
      :sawn(sawing) if entry.id == id => after?.day == entry.day and after?.cut == sawing.cut
      :cut_down(cutting) if entry.id == id => after?.day == entry.day
        and after?.cut == before.cut_for(entry.work).map(from => cutting.new_cut(from))
      else => after?.day == was?.day and after?.cut == was?.cut
    }
}

// A piece keeps the day and the size that it was set aside with, and only its own sale sells it.
// Its scrapping takes all that was left.
spec fn is_piece_posted(before: Piece?, entry: Entry, id: Int, after: Piece?) -> Bool {
  if entry.work is :set_aside(size) and entry.id == id {
    return after == Piece { day: entry.day, size, left: size.volume() }
  }

  was = before else return after is none
  is_selling = entry.work is :piece_sold(sale) and sale.piece == id
  is_scrapping = entry.work is :piece_scrapped(scrapping) and scrapping.piece == id
  after is some(now)
    and now.day == was.day
    and now.size == was.size
    and now.is_sold == (was.is_sold or is_selling)
    and now.scrapped == if is_scrapping { was.left } else { was.scrapped }
}

// All that an entry does.
pub spec fn is_posted(before: Ledger, entry: Entry, after: Ledger) -> Bool {
  is_stone_posted(before, entry, after)
    and is_stock_posted(before, entry, after)
    and keeps_pieces_in_order(before, entry, after)
}

spec fn keeps_pieces_in_order(before: Ledger, entry: Entry, after: Ledger) -> Bool {
  ids = before.pieces.keys()
  after.pieces.keys() == if entry.work is :set_aside(_) { ids + [entry.id] } else { ids }
}

spec fn is_stone_posted(before: Ledger, entry: Entry, after: Ledger) -> Bool {
  uncut = if entry.work is :finished(_) { 0 } else { before.uncut - entry.work.measured() }
  sound = if entry.work is :sawn(sawing) { sawing.sound_stone() } else { 0 }
  cracked = if entry.work is :sawn(sawing) { sawing.cracked_stone() } else { 0 }
  slabs = if entry.work is :sawn(sawing) { sawing.good * sawing.cut.slab_volume() } else { 0 }
  slurry = if entry.work is :sawn(sawing) { sawing.slurry() } else { 0 }
  shift = entry.work.shift(before.cut_for(entry.work))
  after.size == before.size
    and after.bought_on == before.bought_on
    and after.uncut == uncut
    and after.sound_stone() == before.sound_stone() + sound - shift.cracked
    and after.cracked_stone() == before.cracked_stone() + cracked + shift.cracked
    and after.slabs() == before.slabs() + slabs - shift.flaws - shift.lost
    and after.lost() == before.lost() + shift.lost
    and after.slurry() == before.slurry() + slurry
    and after.misshapen == before.misshapen + thrown_away(before, entry, :shape)
    and after.flawed == before.flawed + thrown_away(before, entry, :flaws)
}

spec fn is_stock_posted(before: Ledger, entry: Entry, after: Ledger) -> Bool {
  (every id: Int { after.left_in(id) == left_after(before, entry, id) })
    and (every id: Int { is_batch_posted(before, entry, id, after.batches.get(id)) })
    and every id: Int {
      is_piece_posted(before.pieces.get(id), entry, id, after.pieces.get(id))
    }
}

spec fn Ledger.has_room_for(self, size: Cuboid) -> Bool {
  @size.holds(size) and size.volume() <= @uncut
}

// Whether some of a piece is in the yard, unsold, on a day.
spec fn Ledger.can_use(self, id: Int, day: Date) -> Bool {
  @pieces.get(id) is some(piece) and piece.left > 0 and not piece.is_sold and piece.day <= day
}

spec fn Ledger.has_slabs(self, id: Int, place: Place, count: Int, day: Date) -> Bool {
  @batches.get(id) is some(batch) and 0 < count <= count_in(batch, place) and batch.day <= day
}

// Whether the stone that an entry needs is there on its day.
pub spec fn Ledger.allows(self, entry: Entry) -> Bool {
  is_new = not @batches.has(entry.id) and not @pieces.has(entry.id)
  is_new and @bought_on <= entry.day and match entry.work {
    :sawn(sawing) => sawing.good + sawing.cracked > 0 and match sawing.piece {
      none => sawing.cut.fits_in(@size) and sawing.stone() <= @uncut
      some(id) => @can_use(id, entry.day)
        and sawing.cut.fits_in(@pieces[id].size)
        and sawing.stone() <= @pieces[id].left
    }
    :set_aside(size) => @has_room_for(size)
    :discarded(lump) => @has_room_for(lump.size)
    :finished(_) => @uncut > 0
    :slabs_sold(sale) => @has_slabs(sale.batch, :in_stock, sale.count, entry.day)
    :slabs_broke(breakage) => @has_slabs(breakage.batch, :in_stock, breakage.count, entry.day)
    :cut_down(cutting) => @has_slabs(cutting.batch, cutting.pile.place(), cutting.count, entry.day)
      and cutting.length * cutting.width < @batches[cutting.batch].cut.area()
      and 0
        < cutting.per_slab
        <= @batches[cutting.batch].cut.room_for(cutting.length, cutting.width)
    :piece_sold(sale) => @can_use(sale.piece, entry.day)
    :piece_scrapped(scrapping) => @can_use(scrapping.piece, entry.day)
  }
}

pub fn Ledger.post(edit self, entry: Entry) {
  claim succeeds == (old self).allows(entry)
  claim if fails { identical(self, old self) }
  claim if succeeds { is_stone_posted(old self, entry, self) }
  claim if succeeds { is_stock_posted(old self, entry, self) }
  claim if succeeds { keeps_pieces_in_order(old self, entry, self) }

  // Nothing that's done with slabs changes the uncut stone, or what the blade took.
  claim if entry.work is :slabs_broke(_) | :cut_down(_) {
    @uncut == old @uncut and @slurry() == old @slurry()
  }

  // Once a piece is sold or used up, no entry can name it, and it stays as it is.
  claim every id, piece in old @pieces {
    if piece.is_sold or piece.left == 0 {
      @pieces.get(id) == piece and (fails or entry.work.piece() != id)
    }
  }

  if entry.day < @bought_on { fail Refusal.too_early(@bought_on) }
  if @batches.has(entry.id) or @pieces.has(entry.id) { fail Refusal.id_taken }

  match entry.work {
    :sawn(sawing) => @saw(entry.id, entry.day, sawing)
    :set_aside(size) => {
      @check_room(size)
      @uncut -= size.volume()
      @pieces[entry.id] = Piece { day: entry.day, size, left: size.volume() }
    }
    :discarded(lump) => {
      @check_room(lump.size)
      @write_off(lump.size.volume(), lump.cause)
    }
    :finished(cause) => {
      @check_enough(1)
      @write_off(@uncut, cause)
    }
    :slabs_sold(sale) => @sell_slabs(entry.day, sale)
    :piece_sold(sale) => @sell_piece(entry.day, sale)
    :piece_scrapped(scrapping) => @scrap(entry.day, scrapping)
    :slabs_broke(breakage) => @break_slabs(entry.day, breakage)
    :cut_down(cutting) => @cut_down(entry.id, entry.day, cutting)
  }
}

// Posts to a copy, for claims, which can't call a function that edits. It's none if that's refused.
pub fn Ledger.after(self, entry: Entry) -> Ledger? {
  claim (result is not none) == @allows(entry)
  claim if result is some(next) { is_posted(self, entry, next) }

  var next = self
  next.post(entry) catch _ { return none }
  next
}

fn Ledger.check_enough(self, needed: Volume) {
  if @uncut == 0 { fail Refusal.already_finished }
  if needed > @uncut { fail Refusal.too_little_stone(needed, @uncut) }
}

fn Ledger.check_room(self, size: Cuboid) {
  if not @size.holds(size) { fail Refusal.too_large }
  @check_enough(size.volume())
}

fn Ledger.piece_in_stock(self, id: Int, day: Date) -> Piece {
  piece = @pieces.get(id) else fail Refusal.not_in_stock
  if not piece.is_in_stock() { fail Refusal.not_in_stock }
  if day < piece.day { fail Refusal.too_early(piece.day) }
  piece
}

fn Ledger.batch_with(self, id: Int, pile: Pile, count: Slabs, day: Date) -> Batch {
  batch = @batches.get(id) else fail Refusal.not_in_stock
  if count == 0 { fail Refusal.no_slabs }
  left = batch.count(pile)
  if count > left {
    fail match pile {
      :good => Refusal.too_few_slabs(left)
      :rejects => Refusal.too_few_rejects(left)
      :broken => Refusal.too_few_broken(left)
    }
  }

  if day < batch.day { fail Refusal.too_early(batch.day) }
  batch
}

fn Ledger.saw(edit self, id: Int, day: Date, sawing: Sawing) {
  require not @batches.has(id)
  claim if succeeds {
    is_stone_posted(old self, Entry { id, day, work: :sawn(sawing) }, self)
  }

  needed = sawing.stone()
  if needed == 0 { fail Refusal.no_slabs }
  if sawing.piece is some(piece_id) {
    piece = @piece_in_stock(piece_id, day)
    if not sawing.cut.fits_in(piece.size) { fail Refusal.too_large }
    if needed > piece.left { fail Refusal.too_little_stone(needed, piece.left) }
    @pieces[piece_id] = Piece { ..piece, left: piece.left - needed }
  } else {
    if not sawing.cut.fits_in(@size) { fail Refusal.too_large }
    @check_enough(needed)
    @uncut -= needed
  }

  @batches[id] = Batch.sawn(day, sawing)
}

fn Ledger.write_off(edit self, volume: Volume, cause: Cause) {
  require volume <= @uncut

  @uncut -= volume
  if cause == :shape { @misshapen += volume } else { @flawed += volume }
}

fn Ledger.sell_slabs(edit self, day: Date, sale: SlabSale) {
  claim @sound_stone() == old @sound_stone() and @cracked_stone() == old @cracked_stone()
  claim @slabs() == old @slabs() and @slurry() == old @slurry() and @lost() == old @lost()

  batch = @batch_with(sale.batch, :good, sale.count, day)
  @batches[sale.batch] = batch.after_sale(sale.count)
}

fn Ledger.break_slabs(edit self, day: Date, breakage: Breakage) {
  claim if succeeds {
    is_stone_posted(old self, Entry { id: 0, day, work: :slabs_broke(breakage) }, self)
  }

  batch = @batch_with(breakage.batch, :good, breakage.count, day)
  spec shift = Work.slabs_broke(breakage).shift(batch.cut)
  rest = batch.after_breakage(breakage)
  replace_batch(edit @batches, breakage.batch, rest)
  proof one_batch_shifts((old @batches).values(), @batches.values(), batch, rest, [], shift)
}

fn Ledger.cut_down(edit self, id: Int, day: Date, cutting: Cutting) {
  require not @batches.has(id)
  claim if succeeds {
    is_stone_posted(old self, Entry { id, day, work: :cut_down(cutting) }, self)
  }

  batch = @batch_with(cutting.batch, cutting.pile, cutting.count, day)
  if cutting.per_slab == 0 { fail Refusal.no_slabs }
  most = batch.cut.room_for(cutting.length, cutting.width)
  if most > 0 and cutting.length * cutting.width >= batch.cut.area() { fail Refusal.not_smaller }
  if cutting.per_slab > most { fail Refusal.does_not_fit(most) }
  (rest, smaller) = batch.after_cutting(day, cutting)
  replace_batch(edit @batches, cutting.batch, rest)
  spec older = @batches.values()
  proof one_batch_shifts(
    (old @batches).values(),
    older,
    batch,
    rest,
    [smaller],
    Work.cut_down(cutting).shift(batch.cut),
  )
  @batches[id] = smaller
  prove @batches.values() == older + [smaller]
}

fn replace_batch(edit batches: Map<Int, Batch>, id: Int, new: Batch) {
  require batches.has(id)
  claim is_shifted((old batches).values() + [new], Shift {}, batches.values() + [(old batches)[id]])

  batches[id] = new
}

fn Ledger.sell_piece(edit self, day: Date, sale: PieceSale) {
  piece = @piece_in_stock(sale.piece, day)
  @pieces[sale.piece] = Piece { ..piece, is_sold: true }
}

fn Ledger.scrap(edit self, day: Date, scrapping: Scrapping) {
  piece = @piece_in_stock(scrapping.piece, day)
  @pieces[scrapping.piece] = Piece { ..piece, left: 0, scrapped: piece.left }
  if scrapping.cause == :shape { @misshapen += piece.left } else { @flawed += piece.left }
}
