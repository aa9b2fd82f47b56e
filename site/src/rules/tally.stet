// Where some stone has gone. Every cubic millimetre has exactly one of seven fates.
import ./measures { Volume }

pub table Fate | label: Str {
  slabs        | "Slabs"
  pieces       | "Reusable pieces"
  blade        | "Blade"
  shape        | "Awkward shape"
  flaws        | "Flaws"
  lost         | "Lost in the yard"
  uncut        | "Uncut"
}

pub data Tally {
  slabs: Volume = 0,
  pieces: Volume = 0,
  blade: Volume = 0,
  shape: Volume = 0,
  flaws: Volume = 0,
  lost: Volume = 0,
  uncut: Volume = 0,
}

pub fn Tally.total(self) -> Int { @slabs + @pieces + @waste() + @uncut }

pub fn Tally.waste(self) -> Int { @blade + @shape + @flaws + @lost }

pub fn Tally.get(self, fate: Fate) -> Volume {
  match fate {
    :slabs => @slabs
    :pieces => @pieces
    :blade => @blade
    :shape => @shape
    :flaws => @flaws
    :lost => @lost
    :uncut => @uncut
  }
}

pub type Percent = Decimal(1)
pub type CubicMetres = Decimal(3)

// To the nearest litre.
pub fn cubic_metres(volume: Int) -> CubicMetres {
  CubicMetres.units((volume + 500_000) / 1_000_000)
}

// One line of a tally, as it's shown.
pub data Share { key fate: Fate, volume: CubicMetres, percent: Percent }

// Rounding each line by itself could leave a column that doesn't add up, so the rounded total is
// shared out instead. An empty tally has no shares.
pub fn Tally.shares(self) -> List<Share> {
  claim if @total() > 0 { result.map(share => share.fate) == Fate.all }
  claim if @total() > 0 {
    result.sum(share => share.volume.units) == cubic_metres(@total()).units
  }

  claim if @total() > 0 { result.sum(share => share.percent.units) == 1000 }
  claim every share in result {
    (share.percent.units * @total() - 1000 * @get(share.fate)).abs() < @total()
  }

  weights: List<Int> = [@slabs, @pieces, @blade, @shape, @flaws, @lost, @uncut]
  volumes = cubic_metres(@total()).split_by_weights(weights) else return []
  percents = Percent(100).split_by_weights(weights) else return []
  List.filled_by(7, i => Share { fate: Fate.all[i], volume: volumes[i], percent: percents[i] })
}

pub fn Tally.percent(self, fate: Fate) -> Percent {
  // It's within a tenth of a point.
  claim if @total() > 0 {
    (result.units * @total() - 1000 * @get(fate)).abs() < @total()
  }

  @shares().get(Int(fate))?.percent else 0
}

test "thirds are rounded so that they still add up" {
  tally = Tally { slabs: 333_333_333, blade: 333_333_333, uncut: 333_333_334 }
  expect tally.shares().map(share => "{share.volume} {share.percent}") == [
    "0.333 33.3", "0.000 0.0", "0.333 33.3", "0.000 0.0", "0.000 0.0", "0.000 0.0", "0.334 33.4",
  ]
}

test "each line shows its own fate, to within a litre" (
  a: u32,
  b: u32,
  c: u32,
  d: u32,
  e: u32,
  f: u32,
  g: u32,
) {
  tally = Tally { slabs: a, pieces: b, blade: c, shape: d, flaws: e, lost: f, uncut: g }
  for share in tally.shares() {
    expect (share.volume.units * 1_000_000 - tally.get(share.fate)).abs() <= 1_500_000
    if tally.get(share.fate) == 0 { expect share.volume == 0 and share.percent == 0 }
  }
}
