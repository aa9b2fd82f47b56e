// What the stone turned out to be, whatever the yard did with it. Quarries are judged only on this.
//
// Sawing thinner turns more of a block into slurry, and so leaves less of it as both good slabs and
// rejects. A grain forgets that. It knows only how much sound and how much cracked stone went into
// the saw, so every block can be sawn again on paper into the same standard slab.
import ./entry { Entry, Sawing }
import ./ledger { Ledger, is_posted }
import ./measures { Cuboid, Cut, Volume }
import ./money { nearest }
import ./tally { Percent, Tally }

// Uncut stone has no part in it, since nobody knows yet what's inside.
pub data Grain {
  sound: Volume = 0,
  cracked: Volume = 0,
  pieces: Volume = 0,
  misshapen: Volume = 0,
  flawed: Volume = 0,
}

pub spec fn grain_in(ledger: Ledger) -> Grain {
  Grain {
    sound: ledger.sound_stone(),
    cracked: ledger.cracked_stone(),
    pieces: ledger.pieces_left(),
    misshapen: ledger.misshapen,
    flawed: ledger.flawed,
  }
}

pub fn Grain.of(ledger: Ledger) -> Grain {
  claim result.total() == ledger.size.volume() - ledger.uncut
  claim result == grain_in(ledger)

  batches = ledger.batches.values()
  Grain {
    sound: batches.sum(batch => batch.sound_stone()),
    cracked: batches.sum(batch => batch.cracked_stone()),
    pieces: ledger.pieces.values().sum(piece => piece.left),
    misshapen: ledger.misshapen,
    flawed: ledger.flawed,
  }
}

pub fn Grain.total(self) -> Int { @sound + @cracked + @pieces + @misshapen + @flawed }

pub fn Grain.plus(self, other: Grain) -> Grain {
  Grain {
    sound: @sound + other.sound,
    cracked: @cracked + other.cracked,
    pieces: @pieces + other.pieces,
    misshapen: @misshapen + other.misshapen,
    flawed: @flawed + other.flawed,
  }
}

// What's left of a piece, sold or not, and the size that it was set aside at.
pub data Remnant { size: Cuboid, left: Volume }

pub spec fn remnants_in(ledger: Ledger) -> [Remnant] {
  ledger.pieces.values().map(piece => Remnant { size: piece.size, left: piece.left })
}

pub fn remnants(ledger: Ledger) -> List<Remnant> {
  claim result == remnants_in(ledger)

  ledger.pieces.values().map(piece => Remnant { size: piece.size, left: piece.left })
}

// A slab has to fit the piece as it was set aside, and what's left has to cover a slab and its cut.
pub spec fn big_stone_in(kept: [Remnant], standard: Cut) -> Int {
  one_slab =
    standard.length * standard.width * (standard.thickness.units + standard.kerf.units) * 10
  kept.sum(piece => if standard.fits_in(piece.size) and piece.left >= one_slab {
    piece.left
  } else {
    0
  })
}

// The stone in the pieces that could still give a standard slab.
pub fn big_pieces(kept: [Remnant], standard: Cut) -> Volume {
  claim result == big_stone_in(kept, standard)

  kept.sum(piece => if standard.fits_in(piece.size) and piece.left >= standard.bite() {
    piece.left
  } else {
    0
  })
}

// The grain that prices come from. On paper, `big` of the pieces goes into the saw too, and cracks
// as the stone that was really sawn did. If none was, there's nothing to go by.
pub fn Grain.with_pieces_sawn(self, big: Volume) -> Grain {
  require big <= @pieces
  claim result.total() == @total() and result.misshapen == @misshapen and result.flawed == @flawed
  claim result.sound >= @sound and result.cracked >= @cracked
  claim if @sound + @cracked == 0 {
    result == self
  } else {
    result.pieces == @pieces - big
      and result.sound == @sound + nearest(big * @sound, @sound + @cracked)
  }

  sawn = @sound + @cracked
  if sawn == 0 { return self }
  sound = money.scaled(big, @sound, sawn)
  Grain { ..self, sound: @sound + sound, cracked: @cracked + big - sound, pieces: @pieces - big }
}

pub spec fn without_slurry(stone: Int, cut: Cut) -> Int {
  stone * cut.thickness.units / (cut.thickness.units + cut.kerf.units)
}

// The tally that this stone would have had, if all its slabs had been the standard one.
pub fn Grain.resawn(self, standard: Cut) -> Tally {
  claim result.total() == @total() and result.uncut == 0 and result.lost == 0
  claim result.pieces == @pieces and result.slabs == without_slurry(@sound, standard)
  claim result.shape == @misshapen and result.flaws == @flawed + without_slurry(@cracked, standard)

  (slabs, rejects) = (left_by_blade(@sound, standard), left_by_blade(@cracked, standard))
  Tally {
    slabs,
    pieces: @pieces,
    blade: @sound - slabs + @cracked - rejects,
    shape: @misshapen,
    flaws: @flawed + rejects,
  }
}

fn left_by_blade(stone: Volume, cut: Cut) -> Volume {
  Int(i128(stone) * cut.thickness.units / (cut.thickness.units + cut.kerf.units))
}

// The share of the stone that gave good slabs, with their cuts, or remains as pieces.
pub fn Grain.quality(self) -> Percent {
  require @total() > 0
  claim result.units == nearest((@sound + @pieces) * 1000, @total())

  Percent.units(money.scaled(@sound + @pieces, 1000, @total()))
}

// Stone that gave no good slab and no piece never adds to quality, however it was lost.
pub proof fn lost_stone_never_adds_to_quality(better: Grain, worse: Grain) {
  require worse.sound + worse.pieces <= better.sound + better.pieces
  require worse.total() >= better.total() > 0
  claim if better.quality() returns high and worse.quality() returns low {
    low <= high and (worse.sound + worse.pieces > 0 or low == 0)
  }
}

// Two ledgers that differ only in how their stone was sliced.
pub spec fn have_same_stone(a: Ledger, b: Ledger) -> Bool {
  a.size == b.size
    and a.uncut == b.uncut
    and a.sound_stone() == b.sound_stone()
    and a.cracked_stone() == b.cracked_stone()
    and a.misshapen == b.misshapen
    and a.flawed == b.flawed
    and a.pieces.keys() == b.pieces.keys()
    and (every piece: Int { a.pieces.get(piece)?.size == b.pieces.get(piece)?.size })
    and every piece: Int { a.left_in(piece) == b.left_in(piece) }
}

// The same entry, or two sawings of the same stone with any thickness and any blade. Those give
// different slabs, so any two entries that take slabs will do too, if they find as much stone
// cracked, or save as much from rejects. `from_a` and `from_b` are the sizes of those slabs.
pub spec fn use_same_stone(a: Entry, from_a: Cut?, b: Entry, from_b: Cut?) -> Bool {
  if a.work is :sawn(x) and b.work is :sawn(y) {
    x.piece == y.piece
      and x.sound_stone() == y.sound_stone()
      and x.cracked_stone() == y.cracked_stone()
  } else if a.work.batch() is not none and b.work.batch() is not none {
    a.work.shift(from_a).cracked == b.work.shift(from_b).cracked
  } else {
    a == b
  }
}

pub proof fn same_stone_has_same_grain(a: Ledger, b: Ledger) {
  require have_same_stone(a, b)
  claim grain_in(a) == grain_in(b)
  claim remnants_in(a) == remnants_in(b)
}

// So two logs that differ only in their slicing give the same grain after every entry.
pub proof fn slicing_keeps_same_stone(
  a: Ledger,
  b: Ledger,
  for_a: Entry,
  for_b: Entry,
  next_a: Ledger,
  next_b: Ledger,
) {
  require have_same_stone(a, b)
  require use_same_stone(for_a, a.cut_for(for_a.work), for_b, b.cut_for(for_b.work))
  require is_posted(a, for_a, next_a) and is_posted(b, for_b, next_b)
  claim have_same_stone(next_a, next_b)
}

// However much slurry a sawing makes, the quarry is charged nothing for it unless slabs crack.
pub proof fn clean_sawing_is_never_blamed(
  before: Ledger,
  entry: Entry,
  after: Ledger,
  standard: Cut,
) {
  require entry.work is :sawn(sawing) and sawing.cracked == 0
  require is_posted(before, entry, after)
  claim blame(after, standard) == blame(before, standard)
  claim unsound(grain_in(after)) == unsound(grain_in(before))
}

// All that counts against quality.
spec fn unsound(grain: Grain) -> Int { grain.total() - grain.sound - grain.pieces }

spec fn blame(ledger: Ledger, standard: Cut) -> Int {
  tally = Grain.of(ledger).resawn(standard)
  tally.shape + tally.flaws
}
