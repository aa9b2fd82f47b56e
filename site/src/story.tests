import ./rules/entry { PieceSale, Sawing, Scrapping }
import ./rules/fixtures { block_after, march, offcut }
import ./rules/measures { Cut, Thickness }

type Thin = Int where 5 <= it <= 20
data Slicing { is_from_first: Bool, thickness: Thin, is_cracked: Bool }
type Slicings = List<Slicing> where it.size <= 6

test "the log describes a piece that goes just as Stock last did" (
  slicings: Slicings,
  is_sold: Bool,
) {
  var block = block_after([:set_aside(offcut), :set_aside(offcut)])
  for Slicing { is_from_first, thickness, is_cracked } in slicings {
    cut = Cut { length: 100, width: 50, thickness: Thickness(thickness), kerf: 7 }
    (cracked, piece) = (Int(is_cracked), if is_from_first { 1 } else { 2 })
    block.apply(:log(march(1), :sawn(Sawing { cut, good: 1 - cracked, cracked, piece })))
  }

  in_stock = goods(:piece(block.piece(1))).detail
  going: Work = if is_sold {
    :piece_sold(PieceSale { piece: 1, amount: 200 })
  } else {
    :piece_scrapped(Scrapping { piece: 1, cause: :flaws })
  }

  block.apply(:log(march(1), going))
  expect line(block, going).detail == in_stock
}
