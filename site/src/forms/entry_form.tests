import test_tabs { css, in_row, open_tab, wait }
import ../rules/entry { Count, PieceSale, Sawing, Scrapping }
import ../rules/fixtures { big_piece, block_after, broke, offcut, sawn }
import ../rules/measures { Centimetres, Cuboid, Cut }
import ../steps {
  drawing, fill_in_breakage, fill_in_cutting, fill_in_sawing, finish, handling, log_lines,
  open_empty_book, open_new_block, open_stored_block, press, refusal, saw, saw_piece, saw_thirties,
  set_aside, store_block, type_size, volumes,
}

with test_tabs

const flaws = "Flaws, such as cracks or clay seams"

test "a block is sawn over several entries, and the rest is waste only once it's finished" {
  tab = open_new_block()
  saw(tab, 10, 3)
  set_aside(tab)
  tab.click("Throw out waste")
  type_size(tab, "100", "100", "20")
  tab.click(flaws)
  tab.click("Save entry")
  expect tab.texts(css("h1")) == ["Block B-1 Partly sawn"]
  expect volumes(tab) == "0.800 0.100 0.260 0.000 0.440 0.000 0.400 = 2.000"
  expect tab.texts(css(".tally dd:last-child"))
    == ["40.0%", "5.0%", "13.0%", "0.0%", "22.0%", "0.0%", "20.0%", "100.0%"]
  expect drawing(tab) == "slabs 208, pieces 26, blade 68, flaws 114, uncut 104"

  finish(tab)
  tab.reload()
  expect volumes(tab) == "0.800 0.100 0.260 0.400 0.440 0.000 0.000 = 2.000"
  expect not tab.is_visible("Log sawing")
  expect log_lines(tab) == [
    "Sawed 10 good slabs and 3 rejects 200 × 100 cm × 40 mm, with a 10 mm cut · 1.300 m³",
    "Set aside a piece 100 × 50 × 20 cm · 0.100 m³",
    "Threw out stone for flaws 100 × 100 × 20 cm · 0.200 m³",
    "Finished the block The last 0.400 m³ was lost to awkward shape",
  ]
}

test "the form shows what a sawing will take, and refuses more than there is" {
  tab = open_new_block()
  tab.click("Log sawing")
  fill_in_sawing(tab, 6, 2)
  expect tab.texts(css(".preview"))
    == ["This takes 0.800 m³, of which the blade gets 0.160 m³. 1.200 m³ stays uncut."]

  tab.type("Good slabs", "19")
  expect tab.is_visible("It needs 2.100 m³ of stone, and only 2.000 m³ is left.")
  expect tab.is_disabled("Save entry")
  tab.press_in("Good slabs", "enter")
  tab.click("Cancel")
  expect volumes(tab) == "0.000 0.000 0.000 0.000 0.000 0.000 2.000 = 2.000"
}

test "a block's first sawing starts from its face, and the standard thickness and cut" {
  tab = open_new_block()
  tab.click("Log sawing")
  fields = ["Slab length (cm)", "Slab width (cm)", "Thickness (mm)", "Blade cut (mm)"]
  expect fields.map(field => tab.value(field)) == ["200", "100", "30.0", "7.0"]
}

test "the next sawing starts from the last one's size, with no count" {
  tab = open_new_block()
  saw(tab, 2, 1, thickness: 15)
  tab.click("Log sawing")
  expect (tab.value("Thickness (mm)"), tab.value("Good slabs"), tab.value("Cracked rejects"))
    == ("15.0", "", "0")
  tab.click("Save entry")
  expect tab.texts(css(".field-error")) == ["This is required."]
}

test "nobody is blamed for a breakage until the foreman says why it happened" {
  set_time_limit(120s)
  tab = open_new_block()
  saw_thirties(tab, 10, 0)
  press(tab, "Slabs broke: 10 slabs")
  tab.type("Slabs that broke", "2")
  tab.click("Save entry")
  expect tab.texts(css(".field-error")) == ["This is required."]
  expect tab.count(css(".log li")) == 1
}

test "an entry can't be older than its block" {
  tab = open_new_block()
  tab.click("Finish the block")
  tab.type("Date", "2024-02-29")
  expect tab.is_visible("The yard didn't have that stone until 1 Mar 2024.")
}

test "writing off much of a block is questioned" {
  tab = open_new_block()
  saw(tab, 12, 0)
  tab.click("Finish the block")
  expect tab.is_visible("The last 0.800 m³ will count as waste.")
    and tab.is_visible(css(".alert.warning"))
  tab.press("escape")

  saw(tab, 1, 0)
  tab.click("Finish the block")
  expect not tab.is_visible(css(".alert.warning"))
  tab.click(flaws)
  tab.click("Save entry")
  expect volumes(tab) == "1.040 0.000 0.260 0.000 0.700 0.000 0.000 = 2.000"
}

test "two tabs can't both saw the same stone" {
  first = open_new_block()
  second = open_tab(first.address())
  for tab in [first, second] {
    tab.click("Log sawing")
    fill_in_sawing(tab, 15, 0)
  }

  first.click("Save entry")
  expect second.is_visible("It needs 1.500 m³ of stone, and only 0.500 m³ is left.")
  second.type("Good slabs", "4")
  second.click("Save entry")
  expect volumes(first) == "1.520 0.000 0.380 0.000 0.000 0.000 0.100 = 2.000"
}

test "two tabs can't both use the same slabs, or sell ones whose thickness has changed" {
  set_time_limit(120s)
  first = open_new_block()
  saw_thirties(first, 10, 0)
  second = open_tab(first.address())
  fill_in_cutting(first, "10 slabs", 6, 1, 100, 100)
  fill_in_breakage(second, "10 slabs", 6, handling)
  first.click("Save entry")
  expect refusal(second) == "The batch has only 4 slabs left to sell."
  second.click("Cancel")

  press(second, "Sell 6 slabs")
  press(first, "Correct: Sawed")
  first.type("Thickness (mm)", "25")
  first.click("Save entry")
  expect not second.is_visible("Save entry")
}

// The work that gives a piece of this length, or else two slabs.
fn goods(is_piece: Bool, length: Centimetres) -> Work {
  if is_piece { return :set_aside(Cuboid { length, width: 50, height: 20 }) }
  :sawn(Sawing { cut: Cut { length, width: 50, thickness: 40, kerf: 10 }, good: 2, cracked: 0 })
}

table Use    | is_piece: Bool | button: Str {
  sell_slabs | false          | "Sell 2 slabs"
  breakage   | false          | "Slabs broke: 2 slabs"
  cutting    | false          | "Cut down 2 slabs"
  sell_piece | true           | "Sell A piece"
  saw_piece  | true           | "Saw A piece"
  scrap      | true           | "Scrap A piece"
}

test "a form for any goods stays open just while the entry that made them stands" {
  set_time_limit(120s)
  use = each(Use.all)
  tab = open_empty_book()
  store_block(tab, block_after([goods(use.is_piece, 100)]))
  tab.visit(each("/blocks/B-1", "/stock"))
  press(tab, use.button)

  // A tab that's in the background may hear of a removal and a new entry at once.
  store_block(tab, block_after([goods(use.is_piece, 100), goods(use.is_piece, 80)]))
  expect tab.is_visible("Save entry")
  store_block(tab, block_after([goods(use.is_piece, 90)]))
  expect not tab.is_visible("Save entry")
}

fn sawn_from(piece: Int, good: Count, cracked: Count = 0) -> Work {
  cut = Cut { length: 100, width: 50, thickness: 20, kerf: 5 }
  :sawn(Sawing { cut, good, cracked, piece })
}

test "whatever another tab logs or removes, a piece's form closes just if what's left changes" {
  set_time_limit(180s)
  (address, is_piece) = (each("/blocks/B-1", "/stock"), each(true, false))
  tab = open_empty_book()
  tab.visit(address)
  start: List<Work> = [:set_aside(Cuboid { ..offcut, length: 120 }), :set_aside(offcut), sawn(2, 0)]

  // Each is what becomes of a log that goes on with two slabs sawn from the first piece.
  two = sawn_from(1, 2)
  outcomes: List<(List<Work>, Bool)> = [
    ([two, sawn_from(1, 1)], true),
    ([], true),
    ([sawn_from(1, 3)], true),
    ([two, :piece_scrapped(Scrapping { piece: 1, cause: :flaws })], true),
    ([two, :piece_sold(PieceSale { piece: 1, amount: 100 })], true),
    ([sawn_from(1, 1, cracked: 1)], false),
    ([two, sawn_from(2, 1), sawn(1, 0), broke(3, 1, :handling), :finished(:shape)], false),
  ]
  verbs: List<Text> = if is_piece {
    ["Sell", "Saw", "Scrap"]
  } else {
    ["Sell", "Broke", "Cut down"]
  }

  for verb in verbs {
    for (log, changes_piece) in outcomes {
      store_block(tab, block_after(start + [two]))
      tab.click(
        in_row(
          if is_piece { "Part of a piece" } else { "200 × 100 cm × 40 mm" },
          css("button", text: verb),
        )
      )
      store_block(tab, block_after(start + log))
      closes = is_piece and changes_piece
      expect tab.is_visible("Save entry") == not closes
      expect tab.has_text(css("body"), "how much of that piece is left") == closes
      if closes { wait(10s) } else { tab.click("Cancel") }
    }
  }
}

const closed = "Another tab has changed how much of that piece is left, so nothing was saved."

test "a piece isn't sold as whole once another tab has sawn most of it" {
  set_time_limit(120s)
  is_from_piece = each(true, false)
  tab = open_stored_block([big_piece])
  press(tab, "Sell A piece")
  tab.type("Sold for (₹)", "2200")
  other = open_tab("/blocks/B-1")
  if is_from_piece { saw_piece(other, 9) } else { saw_thirties(other, 9, 0) }
  expect tab.is_visible("Save entry") == not is_from_piece
  expect tab.has_text(css("body"), closed) == is_from_piece
  expect not other.has_text(css("body"), closed)
  if is_from_piece {
    expect tab.count(css(".log li")) == 2 and not tab.has_text(css(".log"), "Sold")
  } else {
    tab.click("Save entry")
    expect log_lines(other).last() == "Sold a piece for ₹2,200 200 × 100 × 37 cm"
  }
}

test "a piece's correction stays open while another tab saws it, and has to leave room for that" {
  set_time_limit(120s)
  tab = open_stored_block([big_piece])
  tab.click("Correct: Set aside a piece")
  saw_piece(open_tab("/blocks/B-1"), 9)
  tab.type("Height (cm)", "33")
  expect refusal(tab).ends_with("It needs 0.666 m³ of stone, and only 0.660 m³ is left.")
  tab.type("Height (cm)", "34")
  tab.click("Save entry")
  expect tab.texts(css(".stock li > div")).last()
    == "Part of a piece 0.014 m³ left of 200 × 100 × 34 cm"
}
