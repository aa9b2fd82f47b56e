import test_tabs { BrowserTab, css, open_tab }
import ../steps {
  CardPart, break_slabs, cards, choose_backup, cut_slabs_down, download, fill_in_breakage,
  fill_in_cutting, fill_in_sawing, finish, handling, hidden_crack, open_finished_block,
  open_new_block, press, refusal, saw, saw_thirties, sell_slabs, set_aside, type_new_size, volumes,
}

with test_tabs

const ten_slabs = "Sell 10 slabs, 200 × 100 cm × 40 mm"

test "a block's figures follow its slabs through to their sale" {
  tab = open_new_block()
  saw(tab, 10, 3)
  set_aside(tab)
  sell_slabs(tab, ten_slabs, "4", "90")  // 8 m² is 86.111 sq ft.
  expect tab.texts(css(".stock li > div"))
    == ["6 slabs 200 × 100 cm × 40 mm", "A piece 100 × 50 × 20 cm"]
  expect tab.is_visible("Sold 4 slabs for ₹7,750")
    and tab.is_visible("Known once the block is finished")

  tab.click("Sell A piece, 100 × 50 × 20 cm")
  tab.type("Sold for (₹)", "450")
  tab.click("Save entry")
  finish(tab)
  expect tab.count(css(".stock li")) == 1

  // At 37 mm a slab, the 1,000 sound litres give 25.025 standard slabs, and sawing all 1,300 costs
  // 4,538 rupees. So each costs (15,000 + 4,538 − 300) ÷ 25.025. With the piece, 1,100 are sound.
  expect tab.texts(css(".stats > div")) == [
    "Cost, delivered ₹15,000 ₹2,500 + ₹500 freight a tonne",
    "Good slabs 10 215.3 sq ft, and 3 rejects",
    "Sales so far ₹8,200 6 slabs still to sell",
    "Cost of a standard slab ₹769 55.0% sound stone",
    "Paid for waste ₹8,250 Blade ₹1,950 Awkward shape ₹4,500 Flaws ₹1,800",
  ]
}

test "no more slabs are sold than there are, and sold slabs can't be taken out of the log" {
  tab = open_new_block()
  saw(tab, 10, 3)
  tab.click(ten_slabs)
  tab.type("Rate (₹/sq ft)", "100")
  expect tab.is_visible("That's 215.3 sq ft for ₹21,528.")
  tab.type("Slabs sold", "11")
  expect tab.is_visible("The batch has only 10 slabs left to sell.")
  tab.type("Slabs sold", "10")
  tab.click("Save entry")
  expect tab.is_visible("No slabs or pieces from this block are in stock.")

  tab.click("Remove: Sawed 10 good slabs and 3 rejects")
  expect tab.has_text(css(".toasts"), "That would break “Sold 10 slabs for ₹21,528”")
  expect tab.count(css(".log li")) == 2
}

test "a piece is sawn into slabs, and the rest of it scrapped" {
  tab = open_new_block()
  set_aside(tab)
  tab.click("Saw A piece, 100 × 50 × 20 cm")
  fill_in_sawing(tab, 2, 1)
  expect tab.has_text(css(".preview"), "0.025 m³ of the piece is left.")
  tab.click("Save entry")
  expect volumes(tab) == "0.040 0.025 0.015 0.000 0.020 0.000 1.900 = 2.000"

  tab.click("Scrap Part of a piece, 0.025 m³ left of 100 × 50 × 20 cm")
  tab.click("Save entry")
  expect volumes(tab) == "0.040 0.000 0.015 0.025 0.020 0.000 1.900 = 2.000"
}

test "a sale isn't booked to slabs that another tab has logged in place of the chosen ones" {
  tab = open_new_block()
  saw(tab, 10, 0)
  tab.click(ten_slabs)
  tab.type("Rate (₹/sq ft)", "90")
  other = open_tab(tab.address())
  other.click("Remove: Sawed 10 good slabs")
  saw(other, 12, 0, thickness: 15)
  expect not tab.is_visible("Save entry")
  expect tab.texts(css(".stock li > div")) == ["12 slabs 200 × 100 cm × 15 mm"]
}

test "everything that's done with stock looks like a button, and only Sell stands out" {
  set_time_limit(120s)
  tab = open_new_block()
  saw(tab, 10, 3)
  set_aside(tab)
  expect tab.texts(css(".spoiled button:not(.ghost, .primary)")) == ["Cut down"]
  for address in [tab.address(), "/stock"] {
    tab.visit(address)
    expect tab.texts(css(".buttons button:not(.ghost, .primary)")).sorted()
      == ["Broke", "Cut down", "Saw", "Scrap"]
    expect tab.texts(css(".buttons .primary")) == ["Sell", "Sell"]
  }
}

// The rest is what happens to slabs after the saw, with figures that the yard's owner worked out.

// It comes back to this screen.
fn stock_rows(tab: BrowserTab) -> List<Text> {
  tab.click("Stock")
  rows = tab.texts(css("tbody td:nth-child(-n+2)")).chunks(2).map(cells => cells.join(", "))
  tab.back()
  rows
}

fn good_slabs(tab: BrowserTab) -> Text { tab.texts(css(".stats > div"))[1] }

const with_fates: List<CardPart> = [:cost, :fates, :quality, :ceiling]

const all_sound = "₹477, Slabs 72.0% Reusable pieces 0.0% Blade 16.8% Awkward shape 11.2% Flaws 0.0%, 88.8% sound, Pay at most ₹4,460 a tonne"

const half_cracked = "₹954, Slabs 36.0% Reusable pieces 0.0% Blade 16.8% Awkward shape 11.2% Flaws 36.0%, 44.4% sound, Pay at most ₹1,360 a tonne"

const rejects_saved = "₹596, Slabs 57.6% Reusable pieces 0.0% Blade 16.8% Awkward shape 11.2% Flaws 14.4%, 71.0% sound, Pay at most ₹3,220 a tonne"

test "slabs that break in handling leave the stock, and don't count against the quarry" {
  set_time_limit(120s)
  tab = open_finished_block(24, 0)
  expect cards(tab, parts: with_fates) == all_sound
  tab.click("Stock")
  fill_in_breakage(tab, "24 slabs", 4, handling)
  expect tab.texts(css(".preview"))
    == ["0.240 m³ is lost in the yard, and doesn't count against the quarry."]
  tab.click("Save entry")
  press(tab, "Sell 20 slabs")
  tab.type("Slabs sold", "21")
  tab.type("Rate (₹/sq ft)", "75")
  expect refusal(tab) == "The batch has only 20 slabs left to sell."
  tab.click("Cancel")

  tab.click("B-1")
  expect volumes(tab) == "1.200 0.000 0.336 0.224 0.000 0.240 0.000 = 2.000"
  expect good_slabs(tab) == "Good slabs 20 430.6 sq ft, and 0 rejects"
  expect tab.texts(css(".log li > div"))[2]
    == "Broke 4 slabs in handling 200 × 100 cm × 30 mm · 0.240 m³"
  expect cards(tab, parts: with_fates) == all_sound

  tab.click("Red Hill")
  expect volumes(tab) == "1.440 0.000 0.336 0.224 0.000 0.000 = 2.000"
  expect tab.has_text(css(".lost"), "The yard lost 0.240 m³ of this stone")
}

test "slabs with a hidden crack count as if the sawing had rejected them" {
  set_time_limit(120s)
  tab = open_finished_block(24, 0)
  break_slabs(tab, "24 slabs", 12, hidden_crack)
  expect good_slabs(tab) == "Good slabs 12 258.3 sq ft, and 12 rejects"
  expect volumes(tab) == "0.720 0.000 0.336 0.224 0.720 0.000 0.000 = 2.000"
  expect stock_rows(tab) == ["12 slabs, 200 × 100 cm × 30 mm"]
  expect cards(tab, parts: with_fates) == half_cracked

  tab.click("Remove: Found a hidden crack in 12 slabs")
  expect cards(tab, parts: with_fates) == all_sound
  tab.click("Undo")
  expect cards(tab, parts: with_fates) == half_cracked

  tab.click("Correct: Found a hidden crack in 12 slabs")
  tab.click(handling)
  tab.click("Save entry")
  expect volumes(tab) == "0.720 0.000 0.336 0.224 0.000 0.720 0.000 = 2.000"
  expect cards(tab, parts: with_fates) == all_sound
}

test "slabs can break while their block is partly sawn" {
  set_time_limit(120s)
  tab = open_new_block()
  tab.click("Log sawing")
  fill_in_sawing(tab, 10, 0, thickness: 30, kerf: 7)
  tab.type("Date", "2024-03-05")
  tab.click("Save entry")
  break_slabs(tab, "10 slabs", 2, handling)
  break_slabs(tab, "8 slabs", 1, hidden_crack)
  expect volumes(tab) == "0.420 0.000 0.140 0.000 0.060 0.120 1.260 = 2.000"

  fill_in_breakage(tab, "7 slabs", 8, handling)
  expect refusal(tab) == "The batch has only 7 slabs left to sell."
  tab.type("Slabs that broke", "0")
  expect refusal(tab) == "There has to be at least one slab."
  tab.type("Slabs that broke", "1")
  tab.type("Date", "2024-03-04")
  expect refusal(tab) == "The yard didn't have that stone until 5 Mar 2024."
  tab.type("Date", "2024-03-05")
  expect refusal(tab) == "It can be saved."
  tab.click("Cancel")

  tab.click("Quarries")
  expect tab.is_visible("It has 1 block in the yard, and will be judged once one is finished.")
  sheet = download(tab, "Export a spreadsheet").replace(`"`, "").lines()
  expect sheet[0].trim().ends_with("Flaws (m3),Uncut (m3),Lost in the yard (m3)")
  expect sheet[1].trim()
    == "B-1,Red Hill,2024-03-01,Partly sawn,5.000,2500.00,500.00,7,1,0.00,2.000,0.420,0.000,0.140,0.000,0.060,1.260,0.120"
}

// The page wrote this before slabs could break or be cut down.
const older_backup: [u8] = embed "../rules/golden/half_cracked.json"

type Rejects = from_the_saw | found_later | in_an_older_backup

fn open_half_cracked(how: Rejects) -> BrowserTab {
  if how == :from_the_saw { return open_finished_block(12, 12) }
  if how == :found_later {
    tab = open_finished_block(24, 0)
    break_slabs(tab, "24 slabs", 12, hidden_crack)
    return tab
  }

  tab = open_tab("/settings")
  choose_backup(tab, older_backup.utf8_lossy())
  tab.click("Replace my book")
  tab.click("Blocks")
  tab.click("B-1")
  tab
}

test "what's saved from rejects is sound stone, however they came to be rejects" {
  set_time_limit(180s)
  tab = open_half_cracked(each(Rejects.all))
  expect cards(tab, parts: with_fates) == half_cracked
  expect volumes(tab) == "0.720 0.000 0.336 0.224 0.720 0.000 0.000 = 2.000"
  expect tab.texts(css(".spoiled li > div")) == ["12 rejects 200 × 100 cm × 30 mm"]

  fill_in_cutting(tab, "12 rejects", 13, 1, 120, 100)
  expect tab.is_visible("The batch has 12 rejects of 200 × 100 cm × 30 mm left.")
  expect refusal(tab) == "The batch has only 12 rejects left to cut down."
  tab.type("Slabs cut down", "12")
  expect tab.has_text(css(".preview"), "That makes 12 good slabs, covering 155 sq ft.")
  tab.click("Save entry")

  expect stock_rows(tab) == ["12 slabs, 200 × 100 cm × 30 mm", "12 slabs, 120 × 100 cm × 30 mm"]
  expect good_slabs(tab) == "Good slabs 24 413.3 sq ft, and 0 rejects"
  expect tab.texts(css(".tally dd:last-child"))
    == ["57.6%", "0.0%", "16.8%", "11.2%", "14.4%", "0.0%", "0.0%", "100.0%"]
  expect cards(tab, parts: with_fates) == rejects_saved
  expect not tab.is_visible("Can still be cut down")

  tab.click("Red Hill")
  expect tab.attribute(css(".dot"), "aria-label")
    == "Red Hill, 1 Mar 2024: 71.0% sound, from 1 block"
  expect tab.has_text(css(".lost"), "The yard lost 0.000 m³ of this stone")
}

test "the same rejects, sawn thinner and cut down, give the same card" {
  set_time_limit(120s)
  tab = open_new_block()
  saw(tab, 24, 24, thickness: 11.5, kerf: 7)
  finish(tab)
  cut_slabs_down(tab, "24 rejects", 24, 1, 120, 100)
  expect tab.texts(css(".tally [data-fate=blade] dd:last-child")) == ["33.6%"]
  expect cards(tab, parts: with_fates) == rejects_saved
}

test "broken slabs are cut down to what fits, and the new ones can crack in their turn" {
  set_time_limit(180s)
  tab = open_finished_block(24, 0)
  break_slabs(tab, "24 slabs", 4, handling)
  fill_in_cutting(tab, "4 broken slabs", 4, 4, 60, 60)
  expect refusal(tab) == "The old slab has room for only 3 of that size, in rows and columns."
  type_new_size(tab, 1, 210, 50)
  expect refusal(tab) == "That size doesn't fit in the old slab, either way round."
  type_new_size(tab, 1, 100, 200)
  expect refusal(tab) == "The new slabs have to be smaller than the old one."
  type_new_size(tab, 5, 100, 40)
  expect refusal(tab) == "It can be saved."
  type_new_size(tab, 4, 100, 40)
  tab.click("Save entry")
  expect stock_rows(tab) == ["20 slabs, 200 × 100 cm × 30 mm", "16 slabs, 100 × 40 cm × 30 mm"]
  expect volumes(tab) == "1.392 0.000 0.336 0.224 0.000 0.048 0.000 = 2.000"
  expect cards(tab, parts: with_fates) == all_sound

  break_slabs(tab, "16 slabs", 5, hidden_crack)
  tab.reload()
  phone = open_tab("/", browser: "phone")
  choose_backup(phone, download(tab, "Download a backup"))
  phone.click("Replace my book")
  for shown in [tab, phone] {
    shown.click("Blocks")
    shown.click("B-1")
    expect volumes(shown) == "1.332 0.000 0.336 0.224 0.060 0.048 0.000 = 2.000"
    expect shown.texts(css(".spoiled li > div")) == ["5 rejects 100 × 40 cm × 30 mm"]
    expect cards(shown, parts: with_fates)
      == "₹498, Slabs 69.0% Reusable pieces 0.0% Blade 16.8% Awkward shape 11.2% Flaws 3.0%, 85.1% sound, Pay at most ₹4,201 a tonne"
  }
}

test "good slabs are cut down from Stock, and what's been sold of them holds the log in place" {
  set_time_limit(180s)
  tab = open_finished_block(24, 0)
  tab.click("Stock")
  cut_slabs_down(tab, "24 slabs", 10, 1, 180, 60)
  sell_slabs(tab, "Sell 10 slabs from B-1", "10", "75")
  tab.click("B-1")
  expect tab.texts(css(".log li > div"))[2..] == [
    "Cut down 10 good slabs into 10 slabs 180 × 60 cm × 30 mm, from 200 × 100 cm",
    "Sold 10 slabs for ₹8,719 180 × 60 cm × 30 mm, at ₹75.00 a sq ft",
  ]
  expect stock_rows(tab) == ["14 slabs, 200 × 100 cm × 30 mm"]
  expect volumes(tab) == "1.164 0.000 0.336 0.224 0.000 0.276 0.000 = 2.000"
  expect cards(tab, parts: with_fates) == all_sound

  press(tab, "Remove: Cut down")
  expect tab.has_text(css(".toasts"), "That would break “Sold 10 slabs for ₹8,719”")
  press(tab, "Correct: Sawed")
  tab.type("Good slabs", "9")
  expect refusal(tab).starts_with("That would break “Cut down 10 good slabs into 10 slabs”")
  tab.type("Good slabs", "24")
  tab.type("Slab length (cm)", "170")
  expect refusal(tab).ends_with("That size doesn't fit in the old slab, either way round.")
  tab.type("Slab length (cm)", "200")
  tab.type("Thickness (mm)", "25")
  tab.click("Save entry")
  expect volumes(tab) == "0.970 0.000 0.336 0.464 0.000 0.230 0.000 = 2.000"
  expect tab.is_visible("180 × 60 cm × 25 mm, at ₹75.00 a sq ft")
}

test "a cutting can be corrected, removed and put back, and the next sawing isn't its size" {
  set_time_limit(120s)
  tab = open_new_block()
  saw_thirties(tab, 10, 0)
  cut_slabs_down(tab, "10 slabs", 1, 1, 100, 100)
  press(tab, "Correct: Cut down")
  type_new_size(tab, 20_000, 1, 1)
  tab.click("Save entry")
  press(tab, "Remove: Cut down")
  expect stock_rows(tab) == ["10 slabs, 200 × 100 cm × 30 mm"]
  tab.click("Undo")
  sell_slabs(tab, "Sell 20,000 slabs, 1 × 1 cm × 30 mm", "20000", "75")
  expect tab.is_visible("Sold 20,000 slabs for ₹1,615")
  tab.click("Log sawing")
  expect tab.value("Slab length (cm)") == "200"
}
