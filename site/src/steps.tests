// What a foreman does and reads on the page, for the page tests to share. Each of those goes beside
// the screen, part or form that it's about, or in app.tests if it goes through them all.
import json
import test_tabs { BrowserTab, css, open_tab }
import ./rules/backup { Backup }
import ./rules/block { Block }
import ./rules/entry { Work }
import ./rules/fixtures { block_after }
import ./rules/measures { Kerf, Thickness }
import ./rules/tally { Fate }
import ./rules/terms { Terms }

with test_tabs

pub fn open_empty_book() -> BrowserTab {
  tab = open_tab("/")
  tab.click("Start my own book")
  tab
}

// Puts a block in the browser's storage, as another tab or an earlier version of the page would.
pub fn store_block(tab: BrowserTab, block: Block) {
  tab.store_file("blocks/{block.id}", json.encode(block).bytes)
}

// A button in a list has a long label, which names its row.
pub fn press(tab: BrowserTab, start_of_label: Str) {
  tab.click(css("button[aria-label^='{start_of_label}']"))
}

pub fn type_size(tab: BrowserTab, length: Str, width: Str, height: Str) {
  tab.type("Length (cm)", length)
  tab.type("Width (cm)", width)
  tab.type("Height (cm)", height)
}

// The block is 2 m³ and 5 tonnes, so each millimetre sawn from its face is 2 litres.
pub fn fill_in_block(tab: BrowserTab, quarry: Str, price: Str = "2500", day: Str = "2024-03-01") {
  tab.visit("/blocks")
  tab.click("Add a block")
  tab.type("Quarry", quarry)
  tab.type("Bought on", day)
  type_size(tab, "200", "100", "100")
  tab.type("Weight (t)", "5")
  tab.type("Price (₹/t)", price)
  tab.type("Freight (₹/t)", "500")
}

pub fn add_block(tab: BrowserTab, quarry: Str, price: Str = "2500", day: Str = "2024-03-01") {
  fill_in_block(tab, quarry, price: price, day: day)
  tab.click("Save block")
}

// The cubic metres of slabs, pieces, blade, shape, flaws, what the yard lost (which a quarry has no
// line for) and uncut stone, and their total.
pub fn volumes(tab: BrowserTab) -> Text {
  lines = tab.texts(css(".tally dt + dd")).map(line => line.replace(" m³", ""))
  last = lines.size - 1
  "{lines[..last].join(" ")} = {lines[last]}"
}

pub fn log_lines(tab: BrowserTab) -> List<Text> { tab.texts(css(".log li > div:first-of-type")) }

// The length of each section of the drawn block, out of 520.
pub fn drawing(tab: BrowserTab) -> Text {
  var sections = List<Text>()
  for fate in Fate.all {
    front = css(".stone [data-fate={fate.name}] .front")
    if tab.count(front) == 0 { continue }
    width = (tab.attribute(front, "width") else "").to_float() else panic("it has no width")
    sections.push("{fate.name} {width.to_fixed(0)}")
  }

  sections.join(", ")
}

// With a 10 mm cut, a 40 mm slab takes 100 litres of the block, and a 15 mm slab takes 50.
pub fn fill_in_sawing(
  tab: BrowserTab,
  good: Int,
  cracked: Int,
  thickness: Thickness = 40,
  kerf: Kerf = 10,
) {
  tab.type("Good slabs", "{good}")
  tab.type("Cracked rejects", "{cracked}")
  tab.type("Thickness (mm)", "{thickness}")
  tab.type("Blade cut (mm)", "{kerf}")
}

pub fn saw(tab: BrowserTab, good: Int, cracked: Int, thickness: Thickness = 40, kerf: Kerf = 10) {
  tab.click("Log sawing")
  fill_in_sawing(tab, good, cracked, thickness: thickness, kerf: kerf)
  tab.click("Save entry")
}

// The standard thickness and cut. Each slab is 60 litres, and its cut is 14.
pub fn saw_thirties(tab: BrowserTab, good: Int, cracked: Int) {
  saw(tab, good, cracked, thickness: 30, kerf: 7)
}

// The form starts from the piece's face, and the standard thickness and cut.
pub fn saw_piece(tab: BrowserTab, good: Int) {
  press(tab, "Saw A piece")
  tab.type("Good slabs", "{good}")
  tab.click("Save entry")
}

// The piece is 100 litres.
pub fn set_aside(tab: BrowserTab) {
  tab.click("Set aside a piece")
  type_size(tab, "100", "50", "20")
  tab.click("Save entry")
}

pub fn finish(tab: BrowserTab) {
  tab.click("Finish the block")
  tab.click("Save entry")
}

pub fn delete_open_block(tab: BrowserTab) {
  tab.click("Change")
  tab.click("Delete the block")
}

pub fn open_new_block() -> BrowserTab {
  tab = open_empty_book()
  add_block(tab, "Red Hill")
  tab
}

// The book's only block is `five_tonnes`, after this work.
pub fn open_stored_block(works: [Work]) -> BrowserTab {
  tab = open_empty_book()
  store_block(tab, block_after(works))
  tab.visit("/blocks/B-1")
  tab
}

// The book's only block gave these standard slabs, and the rest of it was lost to shape.
pub fn open_finished_block(good: Int, cracked: Int) -> BrowserTab {
  tab = open_new_block()
  saw_thirties(tab, good, cracked)
  finish(tab)
  tab
}

pub fn sell_slabs(tab: BrowserTab, button: Str, count: Str, rate: Str) {
  tab.click(button)
  tab.type("Slabs sold", count)
  tab.type("Rate (₹/sq ft)", rate)
  tab.click("Save entry")
}

pub const hidden_crack = "A hidden crack, which is the quarry's fault"
pub const handling = "Handling, which is the yard's"

pub fn fill_in_breakage(tab: BrowserTab, batch: Str, count: Int, fault: Str) {
  press(tab, "Slabs broke: {batch}")
  tab.type("Slabs that broke", "{count}")
  tab.click(fault)
}

pub fn break_slabs(tab: BrowserTab, batch: Str, count: Int, fault: Str) {
  fill_in_breakage(tab, batch, count, fault)
  tab.click("Save entry")
}

pub fn type_new_size(tab: BrowserTab, per_slab: Int, length: Int, width: Int) {
  tab.type("New slabs from each", "{per_slab}")
  tab.type("New length (cm)", "{length}")
  tab.type("New width (cm)", "{width}")
}

pub fn fill_in_cutting(
  tab: BrowserTab,
  pile: Str,
  count: Int,
  per_slab: Int,
  length: Int,
  width: Int,
) {
  press(tab, "Cut down {pile}")
  tab.type("Slabs cut down", "{count}")
  type_new_size(tab, per_slab, length, width)
}

pub fn cut_slabs_down(
  tab: BrowserTab,
  pile: Str,
  count: Int,
  per_slab: Int,
  length: Int,
  width: Int,
) {
  fill_in_cutting(tab, pile, count, per_slab, length, width)
  tab.click("Save entry")
}

// Why the open form's entry can't be saved.
pub fn refusal(tab: BrowserTab) -> Text {
  if not tab.is_disabled("Save entry") { return "It can be saved." }
  tab.texts(css("dialog .alert")).join(" ")
}

// Of its twenty 100-litre slices, those that aren't sawn are lost to shape.
pub fn add_finished_block(
  tab: BrowserTab,
  quarry: Str,
  good: Int,
  cracked: Int,
  price: Str = "2500",
  day: Str = "2024-03-01",
) {
  add_block(tab, quarry, price: price, day: day)
  saw(tab, good, cracked)
  finish(tab)
}

pub table CardPart | selector: Str {
  title            | "article h3"
  cost             | ".cost strong"
  fates            | ".fates"
  quality          | ".quality"
  waste            | ".waste"
  ceiling          | ".ceiling strong"
}

// Reads these parts of every quarry's card, in the page's order, and comes back to this screen.
pub fn cards(tab: BrowserTab, parts: [CardPart] = [:cost, :quality, :ceiling]) -> Text {
  is_elsewhere = tab.address() != "/"
  if is_elsewhere { tab.click("Quarries") }
  found = tab.texts(css(parts.map(part => part.selector).join(", ")))
  if is_elsewhere { tab.back() }
  found.join(", ")
}

// The percentages in an element's style, such as its width or its place, to the nearest whole one.
pub fn percents(tab: BrowserTab, selector: Str) -> Text {
  style = tab.attribute(css(selector), "style") else panic("it has no style")
  numbers = style.split(';')
    .list()
    .filter_map(rule => (try rule.cut(':').1).replace("%", "").trim().to_float())
  numbers.map(number => number.to_fixed(0)).join(" ")
}

pub fn download(tab: BrowserTab, button: Str) -> Text {
  tab.click("Settings")
  tab.click(button)
  (tab.downloads().last() else panic("nothing was downloaded")).text()
}

pub fn choose_backup(tab: BrowserTab, text: Str) {
  tab.click("Settings")
  tab.add_file("backup.json", "application/json", text.bytes)
  tab.type(css("input[type=file]"), "backup.json")
}

pub fn restore_book(tab: BrowserTab, blocks: List<Block>, yard_terms: Terms = Terms {}) {
  choose_backup(tab, json.encode(Backup { yard_terms, blocks }))
  tab.click("Replace my book")
}

// A panic on any of them fails the test. Every quarry has to have a finished block.
pub fn visit_every_screen(tab: BrowserTab, quarries: [Str]) {
  for name in quarries {
    tab.visit("/next-load?from={name}")
    tab.type("Load (t)", "1000")
    expect tab.count(css(".forecast dd")) == 6
    tab.visit("/quarry?name={name}")
    expect tab.count(css(".dot")) > 0
    tab.click(css("tr:first-child .row-link"))
    expect tab.count(css(".stats > div")) == 5
  }

  for screen in ["Quarries", "Blocks", "Stock"] {
    tab.click(screen)
    expect tab.count(css("h1")) == 1
  }

  expect not download(tab, "Export a spreadsheet").is_empty()
}
