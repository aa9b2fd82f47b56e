// Follows each slab and each offcut by itself, with none of a batch's code.
import ./block { Block }
import ./entry { SlabSale, Work }
import ./fixtures { block_after, broke, cut_down, march, sawn }
import ./grain { Grain }
import ./measures { Centimetres }

type State = in_stock | sold | cracked | broken | cracked_offcut | lost_offcut

// An offcut has no shape to speak of, so it's as long as its area.
data Stone { batch: Int, length: Int, width: Int, state: State }

type Few = Int where 0 <= it <= 3

table Tile | length: Centimetres | width: Centimetres {
  upright  | 100                 | 200
  large    | 120                 | 100
  strip    | 40                  | 100
  square   | 60                  | 60
  small    | 30                  | 20
}

type Act = sell | drop | crack | cut(pile: Pile, tile: Tile, per_slab: Few)

// `back` counts from the newest batch.
data Step { back: Few, count: Few, act: Act }

fn fits(slab: Stone, tile: Tile, wanted: Int) -> Bool {
  for rows in 1..=wanted {
    (across, down) = (rows * tile.length, wanted.ceil_div(rows) * tile.width)
    if across <= slab.length and down <= slab.width { return true }
    if across <= slab.width and down <= slab.length { return true }
  }

  false
}

// Returns none if the step should be refused.
fn after(take yard: List<Stone>, batch: Int, step: Step, new_batch: Int) -> List<Stone>? {
  if step.count == 0 { return none }
  from: State = match step.act {
    :cut(:rejects, _, _) => :cracked
    :cut(:broken, _, _) => :broken
    else => :in_stock
  }

  for _ in 0..step.count {
    slab = yard.remove(try yard.find_where(stone => stone.batch == batch and stone.state == from))
    match step.act {
      :sell => yard.push(Stone { ..slab, state: :sold })
      :drop => yard.push(Stone { ..slab, state: :broken })
      :crack => yard.push(Stone { ..slab, state: :cracked })
      :cut(_, tile, per_slab) => {
        (whole, part) = (slab.length * slab.width, tile.length * tile.width)
        if part >= whole or not fits(slab, tile, per_slab) { return none }
        small = Stone { batch: new_batch, length: tile.length, width: tile.width, state: :in_stock }
        yard += List.filled(per_slab, small)
        state: State = if from == :cracked { :cracked_offcut } else { :lost_offcut }
        yard.push(Stone { batch, length: whole - per_slab * part, width: 1, state })
      }
    }
  }

  yard
}

fn work_for(batch: Int, step: Step) -> Work {
  match step.act {
    :sell => :slabs_sold(SlabSale { batch, count: step.count, rate: 70 })
    :drop => broke(batch, step.count, :handling)
    :crack => broke(batch, step.count, :hidden_crack)
    :cut(pile, tile, per_slab) =>
      cut_down(batch, step.count, pile, (tile.length, tile.width), per_slab: per_slab)
  }
}

// In square millimetres.
fn face(yard: [Stone], states: [State]) -> Int {
  yard.filter(stone => states.has(stone.state)).sum(stone => stone.length * stone.width * 100)
}

fn expect_alike(block: Block, yard: [Stone]) {
  good = face(yard, [:in_stock, :sold])
  cracked = face(yard, [:cracked, :cracked_offcut])
  lost = face(yard, [:broken, :lost_offcut])
  (tally, grain) = (block.tally(), Grain.of(block.ledger))
  expect (tally.slabs, tally.flaws, tally.lost) == (good * 40, cracked * 40, lost * 40)
  expect (tally.blade, tally.uncut) == (240_000_000, 800_000_000)
  expect (grain.sound, grain.cracked) == ((good + lost) * 50, cracked * 50)
  for id, batch in block.ledger.batches {
    expect [batch.in_stock, batch.sold, batch.rejects, batch.broken]
      == [State.in_stock, :sold, :cracked, :broken].map(
        state => Int(yard.count(stone => stone.batch == id and stone.state == state))
      )
  }
}

test "what's accepted, and where the stone then is, agree with a plain model" (steps: List<Step>) {
  var block = block_after([sawn(8, 4)])
  slab = Stone { batch: 1, length: 200, width: 100, state: :in_stock }
  var yard = List.filled(8, slab) + List.filled(4, Stone { ..slab, state: :cracked })
  for step in steps {
    batches = block.ledger.batches.keys()
    batch = batches[max(0, batches.size - 1 - step.back)]
    expected = after(yard, batch, step, block.entries.size + 1)
    block.apply(:log(march(2), work_for(batch, step))) catch _ {
      expect expected is none
      continue
    }

    yard = expected else panic("it should have been refused")
    expect_alike(block, yard)
  }
}
