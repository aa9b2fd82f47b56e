# Yield Book

A sandstone yard buys rough blocks by weight, and finds the cracks only on the saw. This book follows each block through sawing and sale. It shows which quarry's stone is really cheapest for a usable slab, and the most that's worth paying for the next load.

It's a web page with no server, and it keeps the book in your browser. It's written in Stet, whose pages are experimental, and it has been tried only in Chromium.

## Start it

You need Stet, and Node 22.15 or later. Run this here, and open http://127.0.0.1:8080.

    stet run --watch

The first visit opens on a made-up sample yard.

## An example

This compares two quarries, at the starting settings. Leave any field that isn't named as it is.

1. Press **Add a block**. Enter the quarry `Red Hill`, a length of `200`, a width of `100`, a height of `100`, a weight of `5`, a price of `2500` and freight of `500`. Press **Save block**.
2. Press **Log sawing**, enter `22` good slabs and `2` cracked rejects, and press **Save entry**. The slabs are 200 × 100 cm × 30 mm, with a 7 mm cut.
3. Press **Finish the block**, and then **Save entry**. What was left is lost to awkward shape, and "Paid for waste" is ₹5,100.
4. Open **Blocks**, and do the same for a block from `Bargain`, with a price of `1800`, `14` good slabs and `10` rejects.
5. Open **Quarries**. It says "Red Hill is really cheapest, at ₹520 a usable slab". Bargain looks cheaper, but its slabs cost ₹683, and its card is marked "Most wasteful".

   | Quarry | You've been paying | Pay at most | Waste costs |
   |-|-|-|-|
   | Red Hill | ₹2,500 a tonne | ₹3,943 a tonne | ₹1,020 a tonne |
   | Bargain | ₹1,800 a tonne | ₹1,876 a tonne | ₹1,334 a tonne |

6. Open **Next load**, pick Bargain, and enter an asking price of `2000`. That load covers its costs but misses your margin, and it breaks even at ₹2,780.

On a block's page you can also set aside a reusable piece, throw out a lump, and correct or remove an entry. There or in **Stock**, you can sell, saw or scrap a piece, and sell slabs, cut them down or log that they broke. Rejects and broken slabs are cut down from the block's page.

Put your own rates, margin and standard slab in **Settings**, which also has backups and a spreadsheet.

## The rules

A rule that's *proved* holds for every book. One that's *only tested* has held for the examples that were tried.

### A block's log

A block's volume is length × width × height. Its *tally* shares that among slabs, pieces, uncut stone and four kinds of waste: the blade, awkward shape, flaws, and what's lost in the yard. Each slab, good or cracked, costs one pass across its face, which is the blade's loss. Cuts that square a block count with its trim. Entries count in the order that they're made, whatever their dates.

These are proved:

- **The tally adds up to the block's volume,** to the cubic millimetre, even after a correction or a restore. So do its rounded figures, and each line is just what the log says. Sold stone stays in it, and a piece isn't waste until it's scrapped or sawn.
- **Uncut stone is never waste.** Until you finish a block, all that its entries haven't measured off is uncut.
- **An entry is accepted just when the stone for it is there.** It has to take some stone or slabs, and no more than is left, and its size has to fit. It can't be dated before its block was bought, or its piece or its batch of slabs was made. No other date is too early.
- **Every slab is in just one place:** in stock, sold, a reject, broken or cut down. Each batch's counts are just what the log says. A hidden crack turns a slab into a reject, and one that breaks in handling is lost in the yard.
- **Cutting down never makes stone.** It gives a new batch of good slabs, with the old thickness and cut. They have to be smaller than the old slab, and fit it in rows and columns, all the same way round. What's saved from rejects or broken slabs is no longer waste, the offcuts of good slabs are lost in the yard, and no offcut can be cut again. Neither cutting down nor a breakage changes the uncut stone or the blade's loss.
- **Nothing is sold twice.** A sale takes just its count from just its batch, and a sold piece can't be used again. A block's stock lists just what's unsold, and "Can still be cut down" just the rejects and broken slabs.
- **A correction or a removal touches only the entry that it names.** It's accepted just when every entry can still stand, and otherwise nothing changes. What the others come to can still change, so correcting a slab's size reprices its sales.
- **"Paid for waste" is the waste's share of the block's delivered cost,** without sawing or sales. It's rounded to the nearest rupee, unless that would pass the cost. Each kind of waste that the block has is listed within a rupee of its exact amount, and they add up.

These are only tested:

- Each kind of waste is rounded down, and the spare rupees go to those that lost most.
- A block's "Good slabs" are those sold or in stock, and its rejects are those not yet cut down. The spreadsheet agrees, and has "Lost in the yard" last.
- The log says what was left of a piece that's sold or scrapped.
- A form refuses a future date, and says why it refuses an entry. A breakage's form starts with no cause chosen. Correcting a cutting can't change which slabs it took.
- A form closes, and says why, if another tab changes the entry that made its slabs or its piece, or how much of that piece is left in the yard. It stays open as the number of slabs changes. A correction closes only if its entry is removed.

### A quarry's figures

A quarry's *figures* are its quality, its trend, its cost for a slab, its cost of waste and its highest price. They treat its stone as if it had all been sawn to the standard slab, so its tally and its cost of waste needn't be the sum of its blocks'.

These are proved:

- **A quarry is judged on its own latest finished blocks,** by the day that they were bought. It takes as many as Settings says, which starts at four, with any others from the same day. An unfinished block has no part in the figures, apart from its freight, below.
- **Quality is the share of the stone that gave good slabs, with their cuts, or remains as pieces,** to the nearest tenth of a point. No other stone ever adds to it. A slab that shows a hidden crack leaves that share, with its cut, and what's saved from rejects joins it.
- **The trend compares that quality with the group of finished blocks just before,** which is chosen in the same way. It uses fewer if it has to, and with none there's no trend. Older blocks never change it.
- **Thinner slabs are never blamed on the quarry.** The same stone gives the same figures at any thickness, with any blade, and a sawing with no rejects adds nothing to the stone that counts against quality. "The same stone" means that the logs match entry for entry, with the same volumes sawn sound, found cracked and saved from rejects. So it does count if thinner slabs crack more, or leave more trim.
- **Selling a piece never changes the figures,** at any price. **Nor does what the yard breaks or trims,** which is slabs broken in handling, and good or broken ones that are cut down.
- **The cost of waste is what you paid for the blade, awkward shape and flaws, for each tonne.** Each judged block counts at its own price and freight, rounded up to a thousandth of a paisa, and never for more than it cost. Their total is divided by their weight, to the nearest rupee.
- **"Most wasteful" goes to the quarry that alone has the highest such cost,** if two or more are judged.
- **The cheapest slab comes first,** and every block is listed once, under the quarry that has its name.

These are only tested:

- Names that differ only in their capitals, or the spaces around them, are one quarry.
- A block's quality and the chart's are worked out as a quarry's is. A trend of under three points is "Steady".
- A quarry's page gives the yard's losses apart.
- Searching the blocks goes by a slab's cost as it's shown, with or without its commas.

### Prices

Prices use the rates in Settings, and not past sales. They allow nothing for the yard's losses or for edge cutting, and price every slab by its area, however small it is. A very high rate for pieces can give a cost below nothing.

These are proved:

- **The highest price is the most whole rupees that keep your margin,** if the next load is like the judged blocks. The expected sales, sawing and cost follow from that stone and your rates, and on those figures, paying it loses no money. Turning good slabs into rejects never raises it.
- **It allows for the freight of the quarry's newest block,** finished or not. Of one day's blocks that's the one with the highest mark, or the dearer if a mark is there twice.
- **A big piece is priced as standard slabs,** sold or not. It's big if the standard slab fits the size that it was set aside at, and what's left covers one such slab with its cut. On paper it pays for its sawing, leaves no trim, and cracks in the same proportion as the stone really sawn from the blocks being priced. If none was sawn, it keeps the rate for pieces, as smaller ones do.
- **Next load gives the price on the quarry's card,** at the same freight and rates, and its verdict agrees with that price. Its forecast never says "Profit" of a load that loses money, or "Loss" of one that doesn't. Within two rupees, it says "About even".

These are only tested:

- A block's own cost, and the price for the worst recent block, take that block alone.
- A big piece is still a piece in tallies, quality, the cost of waste, Stock and "Slab from a tonne".
- Next load opens on the card's freight and rates, and follows them until they're typed over. It recalls the last sale of slabs of the standard thickness, cut down or not.
- Quarries gives the selling rate, the sawing rate and the margin. It calls them starting guesses while they're ₹75, ₹12 and 20%, even if you saved those yourself.

### The sample, Undo and backups

These are all only tested:

- **Nothing mixes sample blocks with your own.** Saving a block of your own clears the sample, as the form warns, and takes no number, spelling or freight from it. Settings stay, as the sample's notice says. A sample block's log is free to try, but its purchase can't be corrected, nor its quarry renamed.
- An older book or backup that has both kinds keeps both until the sample is next cleared. There, a rename moves only your blocks.
- **Removing an entry or deleting a block asks nothing, and has a ten-second Undo.** That's refused if the block has changed since, if another has taken its number, or if it would put a sample block among yours. Putting back your own block clears a sample that has been opened since.
- **After a restore, the blocks and the settings are all the old ones or all the backup's.** The page says that it's restored only once it's all saved, and otherwise says that it failed. That needs room for both books, and rests on the browser's saving a batch of changes all or none.
- A backup is refused as damaged if a block's id couldn't be part of an address. A log whose ids have been edited past a million million is numbered afresh.
- Settings that an earlier version of the page saved count until you next save settings or restore a backup.
- **What can't be read is left out, with a warning on every screen.** Such settings give way to the starting guesses. Such a block is in no new backup, and restoring one erases it, after saying so.

### Where the proofs stop

The proofs don't rule out a crash on a number that's too large. The limits on a measurement or a price are checked as it's typed or loaded, and tests take every screen through the most extreme ones. An absurd figure is shown in full.

These are only tested too: turning measurements into volumes, what sales brought in, the forecast's amounts, the price that matches a rival, the chart, the headline, the totals, the spreadsheet, two tabs at once, and all that the page draws and saves.

## Limits

- **Big pieces are a guess.** One slab can decide a whole piece, flaws that are thrown out don't count against it, and the price for the worst block can be above the quarry's own.
- **The cost of waste includes the standard blade,** even for flawless stone, and the air around a lumpy block, which counts as awkward shape.
- **Slabs that are logged at their trimmed size charge the trim to the quarry,** so log them as sawn and then cut them down. Tiles cut from rejects count as sound, by area.
- **"You've been paying" covers only the judged blocks.**
- **Removing a sawing from a finished block makes its stone waste,** which counts against the quarry.
- **Two tabs that save in the same instant can lose an entry,** without a word.
- **Undo works only from a block's latest removal backwards.**
- **Fit goes by the block as it was bought,** or the piece as it was set aside, and not by the shape of what's left. The last slab is charged a cut too.
- **An old block can get into a restored book,** by another tab's unsaved change, or by Undo of a deletion.
- **A doubled space in a name makes another quarry.** Renaming one merges them.
- **Stock has no filter for thickness.**

## Working on it

    stet prove          # proves the claims
    stet test           # runs the tests, which need Chromium
    stet test --scripts # runs test/restore.py too, which needs Python 3
    stet release        # writes the site to site/dist

A host has to serve the site at its top, and answer every address with index.html.

| In site/src | What's there |
|-|-|
| rules/ | The rules and their claims, with no vars or views. A log is posted in ledger.stet and block.stet. Blocks are chosen in recency.stet, added up in lot.stet, judged in assessment.stet and compared in ranking.stet. The three rules about the yard's own doings are in fairness.stet, and longer proofs are in proofs/. |
| state/ | The saved book, and a module each for lookups, purchases, Undo, restoring, the sample and the date. |
| screens/, parts/, forms/ | What's drawn. Its wording is in words.stet, story.stet and headline.stet. |

A test goes beside the file that it's about, or in app.tests if it goes through several screens, as the example above does. Page tests share the steps in steps.tests and the blocks in rules/fixtures.tests, and read back figures that were worked out by hand. The ledger, each slab's fate, the ranking and the prices are also compared with plain models on generated books. test/restore.py restores a backup in a Chromium that's short of room or killed partway.

A block's claims are part of its saved type, so changing them, `ledger_for` or how a log is replayed needs `stet accept`, which can take some minutes.

### Stet's parts

The page uses the look, extra/data_table, icons, uploads' file button, and the dialog, toasts, menus, tooltips and combobox widgets. It leaves these:

- **extra/undo** keeps versions of one value, and here each block is its own record, which other tabs may change.
- **dialog.confirm** declined its own question when Settings was opened by its address, so restoring asks with an AlertDialog.
- **widgets/tabs** isn't needed, since each screen has an address.
- **extra/data_table** isn't used for a block's log, the chart's figures or the short sums, which have nothing to sort or filter.
