// What happens to slabs after the saw, with the figures that the yard's owner worked out.
import test_tabs { BrowserTab, css }
import ./steps { download, finish, open_new_block, volumes }

with test_tabs

const hidden_crack = "A hidden crack, which is the quarry's fault"
const handling = "Handling, which is the yard's"

// At 30 mm, each slab is 60 litres, and its cut is 14.
fn open_sawn_block(good: Int, cracked: Int, thickness: Str = "30") -> BrowserTab {
  tab = open_new_block()
  tab.click("Log sawing")
  tab.type("Good slabs", "{good}")
  tab.type("Cracked rejects", "{cracked}")
  tab.type("Thickness (mm)", thickness)
  tab.type("Date", "2024-03-05")
  tab.click("Save entry")
  tab
}

fn open_finished_block(good: Int, cracked: Int, thickness: Str = "30") -> BrowserTab {
  tab = open_sawn_block(good, cracked, thickness: thickness)
  finish(tab)
  tab
}

fn press(tab: BrowserTab, start_of_label: Str) {
  tab.click(css("button[aria-label^='{start_of_label}']"))
}

fn fill_in_breakage(tab: BrowserTab, batch: Str, count: Int, fault: Str) {
  press(tab, "Slabs broke: {batch}")
  tab.type("Slabs that broke", "{count}")
  tab.click(fault)
}

fn break_slabs(tab: BrowserTab, batch: Str, count: Int, fault: Str) {
  fill_in_breakage(tab, batch, count, fault)
  tab.click("Save entry")
}

fn refusal(tab: BrowserTab) -> Text {
  if not tab.is_disabled("Save entry") { return "It can be saved." }
  tab.texts(css("dialog .alert")).join(" ")
}

// These two come back to the screen that they were called on.
fn card(tab: BrowserTab) -> Text {
  tab.click("Quarries")
  text = tab.texts(css(".cost strong, .fates, .quality, .ceiling strong")).join(" | ")
  tab.back()
  text
}

fn stock(tab: BrowserTab) -> List<Text> {
  tab.click("Stock")
  rows = tab.texts(css("tbody td:nth-child(-n+2)")).chunks(2).map(cells => cells.join(", "))
  tab.back()
  rows
}

fn good_slabs(tab: BrowserTab) -> Text { tab.texts(css(".stats > div"))[1] }

const all_sound = "₹477 | Slabs 72.0% Reusable pieces 0.0% Blade 16.8% Awkward shape 11.2% Flaws 0.0% | 88.8% sound | Pay at most ₹4,460 a tonne"

const half_cracked = "₹954 | Slabs 36.0% Reusable pieces 0.0% Blade 16.8% Awkward shape 11.2% Flaws 36.0% | 44.4% sound | Pay at most ₹1,360 a tonne"

test "slabs that break in handling leave the stock, and don't count against the quarry" {
  set_time_limit(120s)
  tab = open_finished_block(24, 0)
  expect card(tab) == all_sound
  tab.click("Stock")
  fill_in_breakage(tab, "24 slabs", 4, handling)
  expect tab.texts(css(".preview"))
    == ["0.240 m³ is lost in the yard, and doesn't count against the quarry."]
  tab.click("Save entry")
  press(tab, "Sell 20 slabs")
  tab.type("Slabs sold", "21")
  tab.type("Rate (₹/sq ft)", "75")
  expect refusal(tab) == "The batch has only 20 slabs left to sell."
  tab.click("Cancel")

  tab.click("B-1")
  expect volumes(tab) == "1.200 0.000 0.336 0.224 0.000 0.240 0.000 = 2.000"
  expect good_slabs(tab) == "Good slabs 20 430.6 sq ft, and 0 rejects"
  expect tab.texts(css(".log li > div"))[2]
    == "Broke 4 slabs in handling 200 × 100 cm × 30 mm · 0.240 m³"
  expect card(tab) == all_sound

  tab.click("Red Hill")
  expect volumes(tab) == "1.440 0.000 0.336 0.224 0.000 0.000 = 2.000"
  expect tab.has_text(css(".lost"), "The yard lost 0.240 m³ of this stone")
}

test "slabs with a hidden crack count as if the sawing had rejected them" {
  set_time_limit(120s)
  tab = open_finished_block(24, 0)
  break_slabs(tab, "24 slabs", 12, hidden_crack)
  expect good_slabs(tab) == "Good slabs 12 258.3 sq ft, and 12 rejects"
  expect volumes(tab) == "0.720 0.000 0.336 0.224 0.720 0.000 0.000 = 2.000"
  expect stock(tab) == ["12 slabs, 200 × 100 cm × 30 mm"]
  expect card(tab) == half_cracked

  tab.click("Remove: Found a hidden crack in 12 slabs")
  expect card(tab) == all_sound
  tab.click("Undo")
  expect card(tab) == half_cracked

  tab.click("Correct: Found a hidden crack in 12 slabs")
  tab.click(handling)
  tab.click("Save entry")
  expect volumes(tab) == "0.720 0.000 0.336 0.224 0.000 0.720 0.000 = 2.000"
  expect card(tab) == all_sound
}

test "slabs can break while their block is partly sawn" {
  set_time_limit(120s)
  tab = open_sawn_block(10, 0)
  break_slabs(tab, "10 slabs", 2, handling)
  break_slabs(tab, "8 slabs", 1, hidden_crack)
  expect volumes(tab) == "0.420 0.000 0.140 0.000 0.060 0.120 1.260 = 2.000"

  fill_in_breakage(tab, "7 slabs", 8, handling)
  expect refusal(tab) == "The batch has only 7 slabs left to sell."
  tab.type("Slabs that broke", "0")
  expect refusal(tab) == "There has to be at least one slab."
  tab.type("Slabs that broke", "1")
  tab.type("Date", "2024-03-04")
  expect refusal(tab) == "The yard didn't have that stone until 5 Mar 2024."
  tab.type("Date", "2024-03-05")
  expect refusal(tab) == "It can be saved."
  tab.click("Cancel")

  tab.click("Quarries")
  expect tab.is_visible("It has 1 block in the yard, and will be judged once one is finished.")
  sheet = download(tab, "Export a spreadsheet").replace(`"`, "").lines()
  expect sheet[0].trim().ends_with("Flaws (m3),Uncut (m3),Lost in the yard (m3)")
  expect sheet[1].trim()
    == "B-1,Red Hill,2024-03-01,Partly sawn,5.000,2500.00,500.00,7,1,0.00,2.000,0.420,0.000,0.140,0.000,0.060,1.260,0.120"
}

test "nobody is blamed for a breakage until the foreman says why it happened" {
  tab = open_sawn_block(10, 0)
  press(tab, "Slabs broke: 10 slabs")
  tab.type("Slabs that broke", "2")
  tab.click("Save entry")
  expect tab.texts(css(".field-error")) == ["This is required."]
  expect tab.count(css(".log li")) == 1
}
