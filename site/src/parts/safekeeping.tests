import test_tabs { BrowserTab, css, open_tab, wait }
import ../rules/block { Block }
import ../rules/fixtures { five_tonnes }
import ../steps {
  choose_backup, download, open_empty_book, open_new_block, restore_book, saw, sell_slabs,
  set_aside, volumes,
}

with test_tabs

test "a backup carries the book to another browser, and replaces what was there" {
  office = open_new_block()
  saw(office, 10, 3)
  office.click("Settings")
  for margin in ["30", "35"] {
    office.type("Margin on slab sales (%)", margin)
    office.click("Save terms")
  }

  text = download(office, "Download a backup")
  phone = open_tab("/", browser: "phone")
  choose_backup(phone, text)
  expect phone.has_text(css("dialog"), "It has 1 block. They'll replace the 36 blocks")
  phone.click("Cancel")
  expect phone.is_visible("Start my own book")

  choose_backup(phone, text)
  phone.click("Replace my book")
  expect phone.value("Margin on slab sales (%)") == "35"
  phone.visit("/blocks")
  expect phone.count(css("tbody tr")) == 1
  phone.click("B-1")
  expect volumes(phone) == "0.800 0.000 0.260 0.000 0.240 0.000 0.700 = 2.000"
}

test "a backup that has more slabs than stone is refused" {
  tab = open_new_block()
  saw(tab, 10, 3)
  text = download(tab, "Download a backup")
  choose_backup(tab, text.replace(`"good":10`, `"good":18`))
  expect tab.is_visible("That isn't a Yield Book backup, or it's damaged. Nothing has changed.")
  expect download(tab, "Download a backup") == text
}

test "the spreadsheet has each block's figures" {
  tab = open_new_block()
  saw(tab, 10, 3)
  set_aside(tab)
  sell_slabs(tab, "Sell 10 slabs, 200 × 100 cm × 40 mm", "4", "90")
  expect download(tab, "Export a spreadsheet").replace(`"`, "").lines()[1].trim()
    == "B-1,Red Hill,2024-03-01,Partly sawn,5.000,2500.00,500.00,10,3,7750.02,2.000,0.800,0.100,0.260,0.000,0.240,0.600,0.000"
}

test "the page says when it can't save, or can't read what it saved" {
  tab = open_empty_book()
  tab.store_file("blocks/broken", "not a block".bytes)
  expect tab.has_text(css("[role=alert]"), "leave out 1 saved block")

  tab.set_storage_full(true)
  tab.click("Explore a sample yard")
  expect tab.has_text(css(".alert.danger"), "This browser couldn't save your changes.")
}

test "the page says when its prices aren't from the rates that were saved" {
  tab = open_new_block()
  tab.store(:unsent, "terms", `{"selling_rate":50,"margin":95}`)
  tab.visit("/")
  expect tab.texts(css("main [role=alert]")).any(text => text.contains("settings couldn't be read"))
}

test "settings that the book has, but can't read, don't give way to an earlier version's" {
  tab = open_new_block()
  tab.store(:unsent, "terms", `{"margin":40}`)
  tab.click("Settings")
  expect tab.value("Margin on slab sales (%)") == "40"
  tab.store_file("blocks/", `{"yard_terms":{"margin":95}}`.bytes)
  expect tab.value("Margin on slab sales (%)") == "20"
  expect tab.texts(css("main [role=alert]")).map(text => text.first_bytes(30))
    == ["Your settings couldn't be read"]
}

test "a restored book that has no blocks doesn't get the sample, if the visit is forgotten" {
  tab = open_tab("/")
  restore_book(tab, [])
  tab.store(:local, "has_visited", none)
  tab.visit("/")
  expect tab.is_visible("Explore a sample yard")
}

test "settings that can't be saved say so each time" {
  tab = open_empty_book()
  tab.set_storage_full(true)
  for _ in 0..2 {
    save_margin(tab)
    wait(3s)
    expect tab.has_text(css(".toasts"), "couldn't keep")
    wait(10s)
    expect not tab.has_text(css("body"), "couldn't keep")
  }
}

fn save_margin(tab: BrowserTab) {
  tab.click("Settings")
  tab.type("Margin on slab sales (%)", "35")
  tab.click("Save terms")
}

type Fault = unreadable | full

test "trouble with the blocks or the settings is shown on every screen, and never called a success" {
  set_time_limit(120s)
  (is_block, fault) = (each(true, false), each(Fault.all))
  tab = open_new_block()
  expect tab.count(css("main [role=alert]")) == 0
  tab.set_storage_full(fault == :full)
  match (is_block, fault) {
    (true, :unreadable) => tab.store_file("blocks/broken", "not a block".bytes)
    (false, :unreadable) => tab.store(:unsent, "terms", "not terms")
    (true, :full) => saw(tab, 1, 0)
    (false, :full) => save_margin(tab)
  }

  expect not tab.has_text(css(".toasts"), "Saved")
  expect tab.has_text(css(".toasts"), "couldn't keep") == (fault == :full and not is_block)
  for screen in ["Quarries", "Blocks", "Stock", "Next load", "Settings"] {
    tab.click(screen)
    expect tab.count(css("main [role=alert]")) == 1
  }

  // Saving the settings again mends them.
  if is_block { return }
  tab.set_storage_full(false)
  save_margin(tab)
  expect tab.has_text(css(".toasts"), "Saved") and tab.count(css("main [role=alert]")) == 0
}

test "restoring says that it will erase a block that couldn't be read" {
  tab = open_empty_book()
  tab.store_file("blocks/broken", "not a block".bytes)
  choose_backup(tab, download(tab, "Download a backup"))
  expect tab.has_text(css("dialog"), "It will also erase 1 saved block that couldn't be read")
}

test "the question before a restore counts every saved block that goes" {
  set_time_limit(120s)
  tab = open_empty_book()
  empty = download(tab, "Download a backup")
  for (readable, unreadable) in [(0, 0), (2, 0), (0, 1), (1, 3)] {
    for i in 0..readable + unreadable {
      text = if i < readable { json.encode(Block("{i}", five_tonnes())) } else { "not a block" }
      tab.store_file("blocks/{i}", text.bytes)
    }

    choose_backup(tab, empty)
    counts = tab.texts(css("dialog p")).join(" ").words().list().filter_map(word => word.to_int())
    tab.click("Replace my book")
    expect counts.sum() == readable + unreadable
    for i in 0..readable + unreadable { expect tab.stored_file("blocks/{i}") is none }
  }
}
