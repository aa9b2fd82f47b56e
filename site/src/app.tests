import test_tabs { css, open_tab }
import ./steps { add_finished_block }

with test_tabs

test "an unknown address leads back to the book" {
  tab = open_tab("/nowhere")
  expect tab.is_visible("Go to the first page")
}

test "every screen fits a phone, even with the longest name" {
  set_time_limit(120s)
  tab = open_tab("/")
  name = "W".repeat(40)
  add_finished_block(tab, name, 19, 0, price: "100")
  block = tab.address()
  tab.resize(360, 740)
  for address in [
    block,
    "/",
    "/quarry?name={name}",
    "/blocks",
    "/stock",
    "/next-load?from=Bansi+Pink",
    "/settings",
  ] {
    tab.visit(address)
    expect tab.count(css("h1")) == 1
    expect (address, tab.overflows_horizontally(css("html"))) == (address, false)
  }
}

test "clicking and typing at random breaks nothing" {
  set_time_limit(180s)
  for address in ["/", "/blocks/sample-34", "/next-load"] { open_tab(address).run_random_steps(50) }
}
