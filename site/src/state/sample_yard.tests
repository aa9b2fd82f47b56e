import test_tabs { BrowserTab, css, open_tab }
import ../rules/block { Block, Purchase }
import ../rules/fixtures { five_tonnes }
import ../steps {
  add_block, delete_open_block, fill_in_block, finish, restore_book, saw, store_block,
}

with test_tabs

test "an older book keeps both kinds until the sample is cleared, which keeps mine for good" {
  set_time_limit(120s)
  tab = open_tab("/blocks")
  expect tab.is_visible("1–25 of 36")
  store_block(tab, block_marked("B-9"))
  tab.visit("/blocks/B-9")
  delete_open_block(tab)
  tab.click("Undo")
  tab.visit("/blocks/B-9")
  saw(tab, 1, 0)
  tab.click("Blocks")
  expect tab.is_visible("1–25 of 37")

  is_adding = each(true, false)
  if is_adding { add_block(tab, "Red Hill") } else { tab.click("Start my own book") }
  tab.reload()
  expect contents(tab) == if is_adding { "B-10 B-9" } else { "B-9" }
  expect not tab.is_visible("Start my own book")
}

const clearing = "Saving your own block clears the sample yard."

test "saving a block of my own clears the sample, and the form says so first" {
  set_time_limit(120s)
  tab = open_tab("/")
  fill_in_block(tab, "Dholpur Beige")
  expect tab.is_visible(clearing)
  tab.type("Weight (t)", "0")
  tab.click("Save block")
  expect tab.count(css(".field-error")) == 1
  tab.click("Cancel")
  expect tab.is_visible("1–25 of 36")

  add_block(tab, "Dholpur Beige")
  for _ in 0..2 {
    tab.click("Blocks")
    expect tab.texts(css("tbody td:first-child")) == ["B-1"]
    tab.click("Quarries")
    expect not tab.is_visible("This is a sample yard.")
    expect tab.texts(css("article"))
      == ["Dholpur Beige It has 1 block in the yard, and will be judged once one is finished."]
    tab.reload()
  }

  tab.click("Add a block")
  expect tab.is_visible("Save block") and not tab.is_visible(clearing)
}

test "a sample block's purchase can't be corrected, but its log is free to try" {
  set_time_limit(120s)
  tab = open_tab("/blocks/sample-34")
  expect tab.texts(css("h1")) == ["Block S-35 Partly sawn"]
  expect tab.has_text(css("main"), "can't be corrected, since it will be erased")
  tab.click("Change")
  expect tab.is_disabled("Correct the details")
  tab.press("escape")

  entries = tab.count(css(".log li"))
  saw(tab, 1, 0)
  expect tab.count(css(".log li")) == entries + 1

  // Renaming would correct the quarry of each of its blocks.
  tab.click("Bijolia Grey")
  expect tab.is_disabled("Rename")
    and tab.has_text(css("main"), "can't be renamed, since it will be erased")
}

// A sample block's mark starts with S, and one of the yard's own with B.
fn block_marked(mark: Str) -> Block {
  id = if mark.starts_with("S") { "sample-{mark}" } else { Text(mark) }
  Block(id, Purchase { ..five_tonnes(), mark })
}

fn open_book(marks: [Str]) -> BrowserTab {
  tab = open_tab("/settings")
  restore_book(tab, marks.map(block_marked))
  tab
}

// The yard's own marks, and then "sample" if there's any of that.
fn contents(tab: BrowserTab) -> Text {
  tab.click("Blocks")
  marks = tab.texts(css(".row-link")).sorted()
  own = marks.filter(mark => not mark.starts_with("S"))
  (if own == marks { own } else { own + ["sample"] }).join(" ")
}

// Every way to put blocks in the book but Undo, with what the book then has.
table Filling    | gives: Str {
  add            | "B-1"
  explore        | "sample"
  restore_own    | "B-7"
  restore_sample | "sample"
}

fn fill(tab: BrowserTab, how: Filling) {
  match how {
    :add => add_block(tab, "Red Hill")
    :explore => {
      if tab.is_visible("Start my own book") { tab.click("Start my own book") }
      tab.click("Quarries")
      tab.click("Explore a sample yard")
    }
    :restore_own => restore_book(tab, [block_marked("B-7")])
    :restore_sample => restore_book(tab, [block_marked("S-7")])
  }
}

test "whatever is put in the book or put back, in either tab, it's all mine or all sample" {
  set_time_limit(180s)
  (was_sample, how) = (each(true, false), each(Filling.all))
  tab = if was_sample { open_book(["S-98", "S-99"]) } else { open_book(["B-9"]) }
  tab.visit(if was_sample { "/blocks/sample-S-99" } else { "/blocks/B-9" })
  delete_open_block(tab)
  other = open_tab("/blocks")
  fill(other, how)
  expect contents(other) == how.gives

  // A block of mine always comes back, and a made-up one only joins its own kind.
  tab.click("Undo")
  expect contents(other)
    == if was_sample {
      Text(how.gives)
    } else if how.gives == "sample" {
      "B-9"
    } else {
      "{how.gives} B-9"
    }
}

test "Undo doesn't bring a sample block back to an older book whose sample has been cleared" {
  tab = open_book(["B-9", "S-98", "S-99"])
  tab.visit("/blocks/sample-S-99")
  delete_open_block(tab)
  tab.click("Start my own book")
  tab.click("Undo")
  expect tab.is_visible("That can't be undone, because the book now has blocks of your own.")
  expect contents(tab) == "B-9"
}

test "renaming an older book's quarry leaves its sample blocks as they were" {
  tab = open_book(["B-9", "S-99"])
  tab.visit("/quarry?name=Red+Hill")
  tab.click("Rename")
  tab.type("Name", "Vale")
  tab.click("Save name")
  expect tab.texts(css("h1, .row-link")) == ["Vale", "B-9"]
  tab.visit("/quarry?name=Red+Hill")
  expect tab.texts(css("h1, .row-link")) == ["Red Hill", "S-99"]
}

test "my first block takes no number, spelling or freight from the sample" {
  tab = open_book(["S-99"])
  tab.click("Blocks")
  tab.click("Add a block")
  tab.type("Quarry", "Red Hill")
  expect tab.value("Freight (₹/t)") == ""

  fill_in_block(tab, "RED HILL")
  tab.type("Block number", "S-99")
  tab.click("Save block")
  expect tab.texts(css("h1, hgroup a")) == ["Block S-99 Not sawn", "RED HILL"]
}

test "a rate that's tried on the sample stays, and the first screen says so and shows it" {
  set_time_limit(120s)
  tab = open_tab("/")
  expect tab.has_text(css(".sample"), "Any settings that you save will stay")
  expect tab.texts(css(".rates")) == [
    "The prices use starting guesses: slabs sell at ₹75 a sq ft, sawing costs ₹12 a sq ft, and the margin is 20%. Put your own in Settings.",
  ]

  tab.click(css(".rates a"))
  tab.type("Slabs sell at (₹/sq ft)", "150")
  tab.click("Save terms")
  tab.click("Start my own book")
  add_block(tab, "Q")
  saw(tab, 24, 0, thickness: 27)  // With its cut, that's the standard 37 mm.
  finish(tab)
  tab.click("Quarries")
  expect tab.texts(css(".ceiling strong")) == ["Pay at most ₹10,660 a tonne"]
  expect tab.texts(css(".rates")) == [
    "The prices use your rates and margin: slabs sell at ₹150 a sq ft, sawing costs ₹12 a sq ft, and the margin is 20%.",
  ]
}
