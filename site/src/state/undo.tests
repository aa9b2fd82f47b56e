// That Undo never mixes the sample with the yard's own blocks is tested in sample_yard.tests.
import test_tabs { BrowserTab, css, open_tab }
import ../rules/fixtures { five_tonnes, thirties }
import ../steps {
  add_block, cards, delete_open_block, finish, open_new_block, open_stored_block, saw, set_aside,
  store_block, volumes,
}

with test_tabs

test "a deleted block can be put back, with its log" {
  tab = open_new_block()
  saw(tab, 10, 0)
  delete_open_block(tab)
  expect tab.is_visible("No blocks yet. Add one as it comes off the truck.")
  tab.click("Undo")
  tab.click("B-1")
  expect volumes(tab) == "0.800 0.000 0.200 0.000 0.000 0.000 1.000 = 2.000"
}

test "a deleted block isn't put back if its number has been given to another" {
  tab = open_new_block()
  delete_open_block(tab)
  add_block(open_tab("/"), "Bluff")
  tab.click("Undo")
  expect tab.is_visible("That can't be undone, because another block now has its number.")
  expect tab.texts(css("tbody td:nth-child(2)")) == ["Bluff"]
}

test "Undo doesn't erase what another tab has logged since" {
  tab = open_new_block()
  saw(tab, 10, 0)
  tab.click("Remove: Sawed 10 good slabs")
  saw(open_tab(tab.address()), 5, 0)
  tab.click("Undo")
  expect tab.is_visible("That can't be undone, because the block has changed since.")
  expect volumes(tab) == "0.400 0.000 0.100 0.000 0.000 0.000 1.500 = 2.000"
}

test "two removals are undone from the latest backwards" {
  set_time_limit(120s)
  tab = open_stored_block([thirties(10, 0), thirties(14, 0), :finished(:shape)])
  watcher = open_tab("/")
  expect cards(watcher, parts: [:ceiling]) == "Pay at most ₹4,460 a tonne"
  tab.click("Remove: Sawed 10 good slabs")
  only_the_14 = "0.840 0.000 0.196 0.964 0.000 0.000 0.000 = 2.000"
  expect volumes(tab) == only_the_14
  expect cards(watcher, parts: [:ceiling]) == "Pay at most ₹2,393 a tonne"
  tab.click("Remove: Sawed 14 good slabs")

  is_newer_first = each(true, false)
  toast = if is_newer_first { "first-child" } else { "last-child" }  // The newest is on top.
  tab.click(css(".toasts [data-kind]:{toast} button", text: "Undo"))
  expect tab.is_visible("That can't be undone, because the block has changed since.")
    == not is_newer_first
  tab.click("Undo")
  expect volumes(tab)
    == if is_newer_first {
      "1.440 0.000 0.336 0.224 0.000 0.000 0.000 = 2.000"
    } else {
      only_the_14
    }
}

// The forms refuse a mark that's taken, but a backup can have one twice.
fn open_block_with_twin() -> BrowserTab {
  tab = open_new_block()
  store_block(tab, Block("twin", five_tonnes()))
  saw(tab, 10, 0)
  tab
}

test "an entry's removal can be undone, though its block shares a mark" {
  tab = open_block_with_twin()
  tab.click("Remove: Sawed 10 good slabs")
  tab.click("Undo")
  expect volumes(tab) == "0.800 0.000 0.200 0.000 0.000 0.000 1.000 = 2.000"
}

test "whatever is removed, an Undo straight after puts back just what was saved" {
  set_time_limit(120s)
  tab = if each(true, false) { open_block_with_twin() } else { open_new_block() }
  set_aside(tab)
  finish(tab)
  key = tab.address().replace("/blocks", "blocks")
  saved = tab.stored_file(key) else panic("the block is saved")
  removals: List<List<Text>> = [
    ["Remove: Set aside a piece"],
    ["Reopen the block"],
    ["Change", "Delete the block"],
  ]
  for clicks in removals {
    for button in clicks { tab.click(button) }
    expect tab.stored_file(key) != saved
    tab.click("Undo")
    expect tab.stored_file(key) == saved
  }
}
