import test_tabs { BrowserTab, css, wait }
import ../steps { open_empty_book, open_new_block, saw }

with test_tabs

test "the page says when it can't save, or can't read what it saved" {
  tab = open_empty_book()
  tab.store_file("blocks/broken", "not a block".bytes)
  expect tab.has_text(css("[role=alert]"), "leave out 1 saved block")

  tab.set_storage_full(true)
  tab.click("Explore a sample yard")
  expect tab.has_text(css(".alert.danger"), "This browser couldn't save your changes.")
}

test "the page says when its prices aren't from the rates that were saved" {
  tab = open_new_block()
  tab.store(:unsent, "terms", `{"selling_rate":50,"margin":95}`)
  tab.visit("/")
  expect tab.texts(css("main [role=alert]")).any(text => text.contains("settings couldn't be read"))
}

test "settings that the book has, but can't read, don't give way to an earlier version's" {
  tab = open_new_block()
  tab.store(:unsent, "terms", `{"margin":40}`)
  tab.click("Settings")
  expect tab.value("Margin on slab sales (%)") == "40"
  tab.store_file("blocks/", `{"yard_terms":{"margin":95}}`.bytes)
  expect tab.value("Margin on slab sales (%)") == "20"
  expect tab.texts(css("main [role=alert]")).map(text => text.first_bytes(30))
    == ["Your settings couldn't be read"]
}

fn save_margin(tab: BrowserTab) {
  tab.click("Settings")
  tab.type("Margin on slab sales (%)", "35")
  tab.click("Save terms")
}

test "settings that can't be saved say so each time" {
  tab = open_empty_book()
  tab.set_storage_full(true)
  for _ in 0..2 {
    save_margin(tab)
    wait(3s)
    expect tab.has_text(css(".toasts"), "couldn't keep")
    wait(10s)
    expect not tab.has_text(css("body"), "couldn't keep")
  }
}

type Fault = unreadable | full

test "trouble with the blocks or the settings is shown on every screen, and never called a success" {
  set_time_limit(120s)
  (is_block, fault) = (each(true, false), each(Fault.all))
  tab = open_new_block()
  expect tab.count(css("main [role=alert]")) == 0
  tab.set_storage_full(fault == :full)
  match (is_block, fault) {
    (true, :unreadable) => tab.store_file("blocks/broken", "not a block".bytes)
    (false, :unreadable) => tab.store(:unsent, "terms", "not terms")
    (true, :full) => saw(tab, 1, 0)
    (false, :full) => save_margin(tab)
  }

  expect not tab.has_text(css(".toasts"), "Saved")
  expect tab.has_text(css(".toasts"), "couldn't keep") == (fault == :full and not is_block)
  for screen in ["Quarries", "Blocks", "Stock", "Next load", "Settings"] {
    tab.click(screen)
    expect tab.count(css("main [role=alert]")) == 1
  }

  // Saving the settings again mends them.
  if is_block { return }
  tab.set_storage_full(false)
  save_margin(tab)
  expect tab.has_text(css(".toasts"), "Saved") and tab.count(css("main [role=alert]")) == 0
}
