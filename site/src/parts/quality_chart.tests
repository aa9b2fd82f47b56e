import test_tabs { css }
import ../steps { add_block, add_finished_block, open_empty_book, percents, saw }

test "the line has a point for each day's finished blocks, in order of date" with test_tabs {
  set_time_limit(120s)
  tab = open_empty_book()
  add_finished_block(tab, "Red Hill", 10, 0, day: "2024-04-21")
  add_finished_block(tab, "Red Hill", 18, 0, day: "2024-04-04")
  add_finished_block(tab, "Red Hill", 16, 0, day: "2024-04-04")
  add_block(tab, "Red Hill", day: "2024-05-01")
  saw(tab, 0, 5)
  tab.click("Quarries")

  // They're 3 and 20 days into April, and 15 and 50 points down a scale of 60.
  expect tab.attribute(css("polyline"), "points") == "10.0,25.0 66.7,83.3"
  expect (percents(tab, ".dot:first-of-type"), percents(tab, ".dot:last-of-type"))
    == ("10 25", "67 83")
  expect (percents(tab, ".level:nth-of-type(2)"), percents(tab, ".month")) == ("33", "0")
  expect tab.texts(css(".level")) == ["100%", "80%", "60%", "40%"]
  expect tab.texts(css(".month")) == ["Apr 2024"]
  expect tab.attribute(css(".dot:first-of-type"), "aria-label")
    == "Red Hill, 4 Apr 2024: 85.0% sound, from 2 blocks"
}

test "each point's figures can be read with only a keyboard" with test_tabs {
  set_time_limit(120s)
  tab = open_empty_book()
  add_finished_block(tab, "Red Hill", 18, 0, day: "2024-04-04")
  add_finished_block(tab, "Red Hill", 16, 0, day: "2024-04-04")
  add_finished_block(tab, "Vale", 10, 0, day: "2024-04-21")
  figures: List<Text> = [
    "Red Hill, 4 Apr 2024: 85.0% sound, from 2 blocks",
    "Vale, 21 Apr 2024: 50.0% sound, from 1 block",
  ]
  for (address, count) in [("/", 2), ("/quarry?name=Red+Hill", 1)] {
    tab.visit(address)
    expect tab.count(css(".dot")) == count and not tab.is_visible(css("details ul"))
    tab.press_in("The chart's figures", "enter")
    expect tab.is_visible(css("details ul")) and tab.texts(css("details li")) == figures[..count]
  }
}
