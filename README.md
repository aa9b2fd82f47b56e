# Yield Book

A sandstone yard's log. It follows each block through sawing and sale, and shows which quarry's stone is really cheapest for a usable slab, and the most that's worth paying for the next load. It runs in the browser with no server, and keeps the book there. The first visit opens on a made-up sample yard, which is cleared when you save a block of your own.

It's written in Stet, whose pages are experimental. It has been tried only in Chromium.

## Using it

1. **Add a block** as it arrives, with its quarry, size, weight, price and freight.
2. On the block's page, **log sawing** (good slabs and cracked rejects), **set aside** reusable pieces, and **throw out** lumps for their shape or their flaws. The blade's loss is worked out for you.
3. **Finish the block** once only trim is left. It then counts toward its quarry.
4. Sell slabs, and sell, saw or scrap pieces, from the block or from **Stock**.
5. Log slabs that **broke**, and **cut down** good ones, from the same two places. Rejects and broken slabs are cut down from the block's page.
6. **Quarries** ranks them, charts their quality, and says what their waste costs a tonne. A block's page has what you **paid for waste**. **Next load** weighs an asking price.

Put your own rates, margin and standard slab in **Settings**, since the ones it starts with are guesses. Backups and a spreadsheet are there too. Any entry can be corrected or removed, unless a later one depends on it.

    stet run --watch    # serves it at http://127.0.0.1:8080
    stet prove          # proves the claims
    stet test           # runs the tests, which need Node 22.15 or later, and Chromium
    stet test --scripts # runs test/restore.py too, which needs Python 3
    stet release        # writes the site to site/dist

A host has to serve the site at its top, and answer every address with index.html.

## The rules, and what's proved

The rules are in site/src/rules, which has no vars or views. Longer proofs are in its proofs/ folder. Below, *a quarry's figures* are its quality, its trend, its cost for a slab, its cost of waste and its highest price.

**Slabs, pieces, waste and uncut stone always add up to the block's volume.** That's proved to the cubic millimetre for every block, even one that's been corrected or loaded from a file. It's also proved that each line of a block's tally is just what its log says, and that the rounded volumes and percentages add up. (ledger.stet, block.stet, logged.stet, tally.stet)

**A partly sawn block never has its uncut stone counted as waste.** It's proved that until you finish a block, all the stone that its entries haven't measured off is uncut. It's also proved that a block with any uncut stone has no part in its quarry's figures, except that the highest price allows for its freight if it's the newest. (block.stet, quarry.stet)

**Blade losses from thinner slabs are never blamed on the quarry.** A quarry is judged as if its stone had been sawn into the standard slab. It's proved that slicing the same stone to any thickness, with any blade, gives each quarry the same figures. "The same stone" means that the logs match entry for entry, with the same volumes sawn sound, found cracked and saved from rejects. So if thinner slabs leave more trim, or crack more, that does count. It's also proved that a sawing with no rejects adds nothing to the stone that counts against quality. The blade's loss at the standard thickness does count in a quarry's cost of waste, even for flawless stone. (slicing.stet, grain.stet, evidence.stet)

**Selling a piece never changes a quarry's figures.** That's proved for logging a sale at any price. So is that a piece isn't waste until it's scrapped or sawn. (slicing.stet, block.stet)

**What the yard breaks or trims never changes a quarry's figures.** That's proved for logging slabs broken in handling, and for cutting down good or broken ones. Hidden cracks and rejects do count. It's proved that a hidden crack moves just those slabs, with their cuts, from sound stone to cracked, and that cutting down rejects moves back just the new slabs, with theirs. The total of the yard's losses on a quarry's page is only tested. (slicing.stet, entry.stet, block.stet)

**Every slab is in just one place:** in stock, sold, a reject, broken or cut down. It's proved that each batch's counts are just what the log says, and that its slabs keep the thickness and cut that they were sawn with. It's also proved that cutting down never makes stone, and that neither it nor a breakage changes a block's uncut stone or blade loss. So is that "Can still be cut down" lists all the rejects and broken slabs, and nothing else. A block's totals of good slabs and rejects are only tested. (batch.stet, ledger.stet, block.stet, stock.stet)

**Stone that gave no good slab and no piece never adds to quality.** That's proved, and so is that quality is the share that gave good slabs, with their cuts, or remains as pieces, to the nearest tenth of a point. (grain.stet)

**Nothing mixes sample blocks with your own,** short of opening an older book or backup that has both. That's only tested, for each way to fill the book and to undo a deletion, with two tabs open. (site/src/book.stet)

**An entry is accepted just when the stone for it is there.** For every kind of entry, it's proved that this means three things:

- It takes some stone or slabs, and at least that much is left.
- The size fits the block as it was bought, or the piece as it was set aside. The book doesn't know the shape of what's left. Slabs that are cut down have to be smaller, and fit the old slab in rows and columns.
- The date isn't before the block was bought, or before the piece or the batch was made.

The reason that a refusal gives, and a form's refusal of a future date, are only tested. (ledger.stet, block.stet, measures.stet)

**Nothing is sold twice.** It's proved that a sale takes just its count from just its batch, and that no batch sells more than its good slabs. So is that a sold piece can't then be sawn, scrapped or sold, and that a block's stock lists all that's unsold and nothing else. What the sales brought in is only tested. So is that a form closes if another tab changes the entry that made its slabs or its piece, or how much of that piece is left. (ledger.stet, stock.stet)

**A correction or a removal touches only the entry that it names.** It's proved that the others stay as they were written, in their order, that the change is accepted just when every entry can still stand, and that a refused one changes nothing. What the others come to can still change. Correcting a slab's size reprices its sales, and stone that's freed in a block that you've finished becomes waste, which counts against the quarry. Undo and deleting a block are only tested. (block.stet)

**After a restore, the blocks and the settings are all the old ones or all the backup's.** The page says that it's restored only once all of it is saved, and otherwise says that it failed, and keeps the old book. That's only tested: over books that have unreadable blocks or unsaved changes, with two tabs open, and in a Chromium that's short of room or killed partway. It rests on the browser's saving one batch of changes all or none. A change that another tab couldn't save is still that tab's to save, and can land on the restored book. (site/src/book.stet, leaf.stet, test/restore.py)

**Each quarry is judged on its own latest finished blocks,** by the day that they were bought. It's proved that its figures come from the total of just those blocks, except that the trend compares them with the finished ones just before, and the highest price allows for its newest freight. So is that blocks older than those two groups never change the trend. It's also proved that every block is listed once, under the quarry that has its name, and that the quarry with the cheapest slab comes first. Which spellings count as one name is only tested. (quarry.stet, evidence.stet, grain.stet)

**The highest price keeps your margin,** if the next load is like the recent blocks and sells at your rates. These are proved:

- The expected sales, sawing and cost follow from that stone and those rates. Big pieces are taken to crack as the sawn slabs did, which is a guess.
- The price is the highest whole rupee that keeps the margin, and paying it loses no money on those figures.
- Turning good slabs into rejects never raises it. That doesn't cover flaws that are thrown out unsawn, so of two quarries with big pieces, the more flawed can get the higher price.
- The verdict on an asking price agrees with it. The forecast never says "Profit" of a load that loses money, or "Loss" of one that doesn't. Within two rupees, it says "About even".
- At the same freight and rates, Next load gives the price on the quarry's card.

That Next load opens on that freight and those rates, and follows them until they're typed over, is only tested. (grain.stet, outlook.stet, quarry.stet, load.stet)

**A block's amounts for waste add up to its "Paid for waste", which is never more than its delivered cost.** That's proved, and so is that uncut stone has no part in it, and that it's rounded to the nearest rupee unless that would pass the cost. It's also proved that just the kinds of waste that the block has are listed, each within a rupee of its exact amount. Which kind gets a spare rupee is only tested. (waste.stet)

**A quarry's cost of waste comes from just the blocks that it's judged on.** It's proved that each counts at its own price and freight, at the standard thickness, and never for more than it cost, and that their total is divided by their weight, to the nearest rupee. It's also proved that a quarry is picked as "Most wasteful" just when two or more are judged, and it alone has the highest figure. (evidence.stet, quarry.stet)

**Where the proofs stop.** They don't rule out a crash on a number that's too large. Tests cover that, by taking every screen through the most extreme sizes, rates, dates and ids that a form or a restore accepts, and by pricing 6,000 of the largest blocks from each of three quarries. The limits on a measurement or a price are checked as it's typed or loaded. These are only tested too:

- turning measurements into volumes
- the forecast's amounts, the worst-block price and the rival's price on Next load
- the quality chart, the headline, the yard's totals and the spreadsheet
- all that the page draws and saves, and two tabs at once

None of these rules covers two tabs that save in the same instant, when one tab's entry can be lost without a word. REVIEWS.md has that and other known gaps, with examples.

The ledger, each slab's fate, the ranking, the pricing of pieces and Next load's other prices are each compared with a plain model on generated books, and the page tests read back figures that were worked out by hand.

A block's claims are part of its saved type, so changing them, `ledger_for` or how a log is replayed needs `stet accept`, which takes some minutes.

## How the book reckons

- **A big piece is priced as standard slabs.** It's big if the standard slab fits the size that it was set aside at, and what's left is at least one standard slab with its cut. Selling it makes no difference. On paper it pays for its sawing, and turns out sound and cracked in the same proportion, by volume, as all the stone really sawn from the blocks being priced together. That's a quarry's recent blocks, or one block alone for its own cost and for the worst-block price. If nothing was sawn from them, it keeps the rate for pieces, as every smaller piece does.
- **Such a piece's cracks are a guess, and no trim is allowed for.** It changes money alone: a slab's cost, the ranking, every price and the forecast. In tallies, quality, the cost of waste, Stock and "Slab from a tonne" it's still a piece.
- **Quality is the share of the stone that gave good slabs, with their cuts, or remains as pieces,** sold or not. A slab that the yard then lost still counts, and one that showed a crack doesn't. That goes for blocks, quarries, trends and the chart.
- **A reject's cut counts as blade loss,** both in a block's tally and in its quarry's, though it isn't sound. A quarry's tally is at the standard thickness, so it differs from the sum of its blocks' if they were sawn to another.
- **The last sliver of a block counts against its quarry,** as trim, though its size depends on the thickness. So do thin slabs that crack on the saw, as flaws.
- **A very high rate for pieces can give a cost below nothing,** which ranks first.
- **Entries count in the order that they're made,** whatever their dates.
- **A slab that shows a hidden crack becomes one of its batch's rejects,** everywhere. One that breaks in handling is "Lost in the yard" in its block's tally, and still a good slab for its quarry, whose page gives that loss apart.
- **Cutting down makes a new batch of good slabs,** with the old thickness and saw cut. Each has to be smaller in area than the old slab, and they have to fit it in rows and columns, all the same way round. What's saved from rejects becomes sound stone, with its share of the saw's cut. What's saved from broken slabs leaves "Lost in the yard", and the offcuts of good slabs go there. Other offcuts stay where they were, and can't be cut again.
- **Prices allow nothing for the yard's losses or for edge cutting,** neither its cost nor its blade. **Small slabs are priced by area like any others,** however small they are.
- **A breakage's form starts with no cause chosen,** since that decides who's blamed. Correcting a cutting can't change which slabs it took, so remove it and log it again.
- **Breaking and cutting down can't be dated before the batch was made.** That's the only limit on the past, so a cutting may be dated before the breakage that it follows in the log.
- **A block's "Good slabs" are those sold or in stock,** and its rejects are the cracked slabs not yet cut down. The spreadsheet agrees. "Lost in the yard" is its last column, so the older ones haven't moved.
- **A block's "Paid for waste" is its delivered cost, times the share of its volume that its tally calls waste:** the blade, awkward shape, flaws and what's lost in the yard. Uncut stone isn't waste, so a partly sawn block shows its waste so far. Sawing charges and sales play no part.
- **That's rounded to the nearest rupee, unless it would then be more than the block cost.** So a block of ₹100.60 that was all wasted shows ₹100, beside a cost that's shown as ₹101.
- **Each kind of waste that the block has gets whole rupees, which add up to that.** Each is rounded down, and the rupees left over go to those that lost most by it, so each is within a rupee of its exact amount.
- **A quarry's "Waste costs … a tonne" is what was paid for the waste in the blocks that it's judged on, divided by their weight,** to the nearest rupee. Each block counts at its own price and freight, and is rounded first only up to a thousandth of a paisa. Its waste is as in the quarry's tally: the blade, awkward shape and flaws at the standard thickness and cut, with pieces left as pieces. Thinner slabs and the yard's losses are the yard's doing, so they move a block's figure and never its quarry's, and the blocks' pages needn't add up to it.
- **"Most wasteful" marks the card that shows the highest of those figures.** None is marked if another card shows the same rupees, or if only one quarry is judged.
- **Each slab costs one pass of the blade** across its face. Cuts that square a block count with its trim.
- **A block's volume is length × width × height,** so the air around a lumpy one ends up as awkward shape. Prices go by weight, and aren't affected.
- **A quarry is judged on its last four finished blocks,** with any others bought the same day. A partly sawn block would flatter it, since most trim is written off last. Its highest price allows for the freight of its newest block, finished or not. Among one day's blocks that's the one with the highest mark, or if a mark is there twice, the dearer.
- **A trend compares the quality of those blocks with that of the finished ones just before them:** as many as Settings says, with any others bought on the same day as the oldest. If there are fewer it uses them all, and with none there's no trend. A change of under three points is "Steady".
- **Prices use the rates in Settings, and not past sales,** because thin slabs sell for less, and that isn't the quarry's doing. Next load recalls the last sale of slabs of the standard thickness, cut down or not, and takes another rate.
- **Sold slabs and pieces stay in the tally,** as stone that the block gave. The log gives what was left of a partly sawn piece that's sold or scrapped, as Stock did.
- **A form to sell, saw or scrap a piece closes, and says why, if another tab changes how much of it is left.** Selling it there counts, since none is then left in the yard. A form for slabs stays open as their number changes, and so does a correction.
- **Searching the blocks goes by the cost of a slab as it's shown,** with or without its commas.
- **A deleted block has a ten-second Undo,** and nothing asks first.
- **Saving a block of your own clears the sample,** and the form says so first. It takes no number, spelling or freight from the sample. A sample block's purchase can't be corrected, nor its quarry renamed, but its log is free to try.
- **Settings stay when the sample goes,** since the book can't tell a trial from a real rate, and the sample's notice says so. Quarries gives the selling rate, the sawing rate and the margin, and calls them starting guesses while they're ₹75, ₹12 and 20%, even if you saved those yourself.
- **Undo doesn't mix the two kinds.** Putting back your own block clears a sample that has been opened since, and a sample block isn't put back among yours. An older book or backup that has both keeps both until the sample is next cleared, which keeps all of your own. There, a rename moves only your blocks.
- **An absurd figure is worked out and shown in full.** A backup is refused as damaged if a block's id couldn't be part of an address. A log whose ids have been edited past a million million is numbered afresh.
- **The settings are saved with the blocks.** Those that an earlier version of the page saved count until you next save settings or restore a backup. A restore needs room for the whole backup, beside the book that it replaces.
- **What can't be read is left out, with a warning on every screen.** Such settings give way to the starting guesses. Such a block is in no new backup, and restoring one erases it, after saying so.

## Stet's parts

It uses the look, extra/data_table, icons, uploads' file button, and the dialog, toasts, menus, tooltips and combobox widgets. It leaves these:

- **extra/undo** keeps versions of one value, and here each block is its own record, which other tabs may change. Undo is a toast that puts one block back.
- **dialog.confirm** declined its own question when Settings was opened by its address, so restoring a backup asks with an AlertDialog.
- **widgets/tabs** isn't needed, since each screen has an address.
- **extra/data_table** isn't used for a block's log, the chart's figures or the short sums, which have a fixed order and nothing to sort or filter.
