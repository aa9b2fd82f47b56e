// What the yard measures, and in which units. Every volume is a whole number of cubic millimetres,
// so adding up stone never rounds.

pub type Volume = Int where it >= 0

pub type Centimetres = Int where 1 <= it <= 1000, "Enter whole centimetres, from 1 to 1000."

pub type Millimetres = Decimal(1)
pub type Thickness = Millimetres where 5 <= it <= 500, "Enter a thickness from 5 to 500 mm."

// The width of stone that one pass of the blade grinds to slurry.
pub type Kerf = Millimetres where 0.5 <= it <= 30, "Enter a cut from 0.5 to 30 mm wide."

pub type Tonnes = Decimal(3)
pub type Weight = Tonnes where 0.01 <= it <= 200, "Enter a weight from 0.01 to 200 tonnes."

pub type Rupees = Decimal(2)
pub type Price = Rupees where 0 <= it <= 1_000_000, "Enter from 0 to 10,00,000 rupees."

// For a square foot. The limit is far above any real rate, and keeps a load's worth within an Int.
pub type Rate = Rupees where 0 <= it <= 10_000, "Enter from 0 to 10,000 rupees."

// The size of a block or a piece.
pub data Cuboid { length: Centimetres, width: Centimetres, height: Centimetres }

pub fn Cuboid.volume(self) -> Volume { @length * @width * @height * 1000 }

// Whether `other` fits inside, once it's turned the right way.
pub fn Cuboid.holds(self, other: Cuboid) -> Bool {
  spec a = other.length
  spec b = other.width
  spec c = other.height
  claim result
    == (@spans(a, b, c)
      or @spans(a, c, b)
      or @spans(b, a, c)
      or @spans(b, c, a)
      or @spans(c, a, b)
      or @spans(c, b, a))

  (mine, theirs) = (@longest_first(), other.longest_first())
  theirs.0 <= mine.0 and theirs.1 <= mine.1 and theirs.2 <= mine.2
}

spec fn Cuboid.spans(self, length: Int, width: Int, height: Int) -> Bool {
  length <= @length and width <= @width and height <= @height
}

fn Cuboid.longest_first(self) -> (Int, Int, Int) {
  longest = max(@length, max(@width, @height))
  shortest = min(@length, min(@width, @height))
  (longest, @length + @width + @height - longest - shortest, shortest)
}

// One size of slab, with the blade that cuts it. Each slab costs one pass across its whole face.
pub data Cut { length: Centimetres, width: Centimetres, thickness: Thickness, kerf: Kerf }

// In square centimetres.
pub fn Cut.area(self) -> Int { @length * @width }

pub fn Cut.slab_volume(self) -> Volume { @area() * @thickness.units * 10 }

pub fn Cut.slurry_volume(self) -> Volume { @area() * @kerf.units * 10 }

// All the stone that the saw takes to make one slab.
pub fn Cut.bite(self) -> Volume { @slab_volume() + @slurry_volume() }

pub fn Cut.fits_in(self, stone: Cuboid) -> Bool {
  claim result
    == (@lies_in(stone.length, stone.width, stone.height)
      or @lies_in(stone.width, stone.height, stone.length)
      or @lies_in(stone.height, stone.length, stone.width))

  stone.holds(Cuboid { length: @length, width: @width, height: @thickness.units.ceil_div(100) })
}

// The most slabs of a size that one of these gives in rows and columns, all the same way round.
pub fn Cut.room_for(self, length: Centimetres, width: Centimetres) -> Int {
  claim every rows: Int {
    every columns: Int {
      if @has_grid(rows, columns, length, width) { rows * columns <= result }
    }
  }

  claim any rows: Int {
    any columns: Int {
      @has_grid(rows, columns, length, width) and rows * columns == result
    }
  }

  claim result * length * width <= @area()

  prove @has_grid(@length / length, @width / width, length, width)
  prove @has_grid(@width / length, @length / width, length, width)
  max((@length / length) * (@width / width), (@width / length) * (@length / width))
}

spec fn Cut.has_grid(self, rows: Int, columns: Int, length: Int, width: Int) -> Bool {
  rows >= 0
    and columns >= 0
    and ((rows * length <= @length and columns * width <= @width)
      or (rows * length <= @width and columns * width <= @length))
}

// Whether a slab can be cut from a face of `a` by `b` centimetres, with `depth` of stone behind it.
spec fn Cut.lies_in(self, a: Int, b: Int, depth: Int) -> Bool {
  ((@length <= a and @width <= b) or (@length <= b and @width <= a))
    and @thickness.units <= depth * 100
}

test "a cubic metre is a billion cubic millimetres" {
  expect Cuboid { length: 200, width: 100, height: 50 }.volume() == 1_000_000_000
}

test "a slab takes its own thickness and one pass of the blade" {
  cut = Cut { length: 200, width: 50, thickness: 30, kerf: 6.5 }
  expect (cut.slab_volume(), cut.slurry_volume()) == (30_000_000, 6_500_000)
  expect cut.bite() == 36_500_000
}

test "stone may be turned to fit" {
  block = Cuboid { length: 50, width: 200, height: 100 }
  expect block.holds(Cuboid { length: 200, width: 100, height: 50 })
  expect not block.holds(Cuboid { length: 201, width: 10, height: 10 })
  expect not block.holds(Cuboid { length: 101, width: 101, height: 10 })
  expect not block.holds(Cuboid { length: 51, width: 51, height: 51 })
  expect Cut { length: 100, width: 200, thickness: 500, kerf: 7 }.fits_in(block)
  expect not Cut { length: 110, width: 180, thickness: 30, kerf: 7 }.fits_in(block)
}
