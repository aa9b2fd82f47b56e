import json
import test_tabs { css, open_tab }
import ./rules/block { Purchase }
import ./rules/fixtures { block_after, five_tonnes, sawn }

with test_tabs

test "an unknown address leads back to the book" {
  tab = open_tab("/nowhere")
  expect tab.is_visible("Go to the first page")
}

test "every screen fits a phone, even with the longest name" {
  set_time_limit(120s)
  tab = open_tab("/")
  name = "W".repeat(40)

  // It's stored as in an older book, since the form would clear the sample's quarries.
  bought = Purchase { ..five_tonnes(), quarry: name, price: 100 }
  saved = block_after([sawn(19, 0), :finished(:shape)], purchase: bought)
  tab.store_file("blocks/B-1", json.encode(saved).bytes)
  tab.resize(360, 740)
  for address in [
    "/blocks/B-1",
    "/blocks/sample-34",
    "/",
    "/quarry?name={name}",
    "/blocks",
    "/stock",
    "/next-load?from=Bansi+Pink",
    "/settings",
  ] {
    tab.visit(address)
    expect tab.count(css("h1")) == 1
    expect (address, tab.overflows_horizontally(css("html"))) == (address, false)
  }
}

test "clicking and typing at random breaks nothing" {
  set_time_limit(180s)
  for address in ["/", "/blocks/sample-34", "/next-load"] { open_tab(address).run_random_steps(50) }
}
