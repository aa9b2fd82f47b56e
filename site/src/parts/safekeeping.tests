// Restoring is tested in state/restore.tests.
import test_tabs
import ../steps { download, open_new_block, saw, sell_slabs, set_aside }

with test_tabs

test "the spreadsheet has each block's figures" {
  tab = open_new_block()
  saw(tab, 10, 3)
  set_aside(tab)
  sell_slabs(tab, "Sell 10 slabs, 200 × 100 cm × 40 mm", "4", "90")
  expect download(tab, "Export a spreadsheet").replace(`"`, "").lines()[1].trim()
    == "B-1,Red Hill,2024-03-01,Partly sawn,5.000,2500.00,500.00,10,3,7750.02,2.000,0.800,0.100,0.260,0.000,0.240,0.600,0.000"
}
