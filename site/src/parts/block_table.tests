import test_tabs { BrowserTab, css, open_tab, wait }
import ../rules/entry { Count }
import ../rules/fixtures { block_of_24, march }
import ../steps { restore_book }

with test_tabs

fn costs(tab: BrowserTab) -> Text {
  tab.texts(css("tbody tr:has(.row-link) td:last-child")).join(" ")
}

fn search(tab: BrowserTab, text: Str) -> Text {
  tab.type(css("input[type=search]"), text)
  wait(1s)
  costs(tab)
}

test "blocks are found and sorted by the cost of a slab that they show" {
  set_time_limit(120s)
  tab = open_tab("/")
  restore_book(
    tab,
    [(Count(12), 1), (6, 2), (24, 3)].map(((good, day)) => block_of_24("Q", good, day: march(day))),
  )
  tab.visit(each("/blocks", "/quarry?name=Q"))
  expect search(tab, "477") == "₹477"
  for text in ["1908", "1,908", "₹1,908"] { expect search(tab, text) == "₹1,908" }
  expect search(tab, "4103") == ""
  expect search(tab, "") == "₹477 ₹1,908 ₹954"
  tab.click(css("th button", showing: "Cost a slab"))
  expect costs(tab) == "₹477 ₹954 ₹1,908"
}
