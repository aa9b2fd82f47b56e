import test_tabs { css, open_tab }

test "an unknown address leads back to the book" with test_tabs {
  tab = open_tab("/nowhere")
  expect tab.is_visible("Go to the first page")
}
