# Yield Book

A sandstone yard's log. It follows each block through sawing and sale, and shows which quarry's stone is really cheapest for a usable slab, and the most that's worth paying for the next load. It runs in the browser with no server, and keeps the book there. The first visit opens on a made-up sample yard, which is cleared when you save a block of your own.

It's written in Stet, whose pages are experimental. It has been tried only in Chromium.

## Using it

1. **Add a block** as it arrives, with its quarry, size, weight, price and freight.
2. On the block's page, **log sawing** (good slabs and cracked rejects), **set aside** reusable pieces, and **throw out** lumps for their shape or their flaws. The blade's loss is worked out for you.
3. **Finish the block** once only trim is left. It then counts toward its quarry.
4. Sell slabs, and sell, saw or scrap pieces, from the block or from **Stock**.
5. Log slabs that **broke**, and **cut down** good ones, from the same two places. Rejects and broken slabs are cut down from the block's page.
6. **Quarries** ranks them, charts their quality, and says what their waste costs a tonne. A block's page has what you **paid for waste**. **Next load** weighs an asking price.

Put your own rates, margin and standard slab in **Settings**, since the ones it starts with are guesses. Backups and a spreadsheet are there too. Any entry can be corrected or removed, unless a later one depends on it.

    stet run --watch    # serves it at http://127.0.0.1:8080
    stet prove          # proves the claims
    stet test           # runs the tests, which need Node 22.15 or later, and Chromium
    stet release        # writes the site to site/dist

A host has to serve the site at its top, and answer every address with index.html.

## The rules, and what's proved

The rules are in site/src/rules, which has no vars or views. Longer proofs are in its proofs/ folder.

**Slabs, pieces, waste and uncut stone always add up to the block's volume.** That's proved to the cubic millimetre for every block that can exist, including one that's been corrected or loaded from a file. So is that its slabs, its pieces and each cause of waste are just what its log says, and that the rounded volumes and percentages of a tally add up. (ledger.stet, block.stet, logged.stet, tally.stet)

**A partly sawn block never has its uncut stone counted as waste.** It's proved that until a block has a "finish" entry, all the stone that its entries haven't measured off is uncut, and its waste is no more than they have measured. It's also proved that a block with any uncut stone has no part in its quarry's quality, cost or cost of waste. Only its freight can reach the highest price. (block.stet, quarry.stet)

**Blade losses from thinner slabs are never blamed on the quarry.** A quarry is judged on its *grain*: how much sound and how much cracked stone went into the saw, and how much was set aside or thrown out. That's sawn again on paper into one standard slab. The pieces' sizes count too, but only in money. It's proved that if two books differ only in how the same stone was sliced, at any thickness and with any blade, each quarry gets the same quality, trend, cost, cost of waste and highest price in both. "The same stone" means that the logs match entry for entry, that each sawing takes the same sound and cracked volumes, and that the same volumes are later found cracked or saved from rejects. If thinner slabs leave the foreman more or less trim, that does count. It's also proved that a sawing with no rejects adds nothing to the stone that counts against a quarry. (slicing.stet, grain.stet, evidence.stet)

**Selling a piece never changes a quarry's figures.** It's proved that logging a piece's sale, at any price, leaves each quarry's quality, trend, cost, cost of waste and highest price as they were. A piece is never waste until it's scrapped or sawn, since each cause of waste is proved to be just what the log says. (slicing.stet, block.stet)

**What the yard breaks or trims never changes a quarry's figures.** It's proved that logging slabs broken in handling, or cutting down good or broken ones, leaves each quarry's quality, trend, cost, cost of waste and highest price as they were. It's also proved that a hidden crack moves just those slabs, with their cuts, from sound stone to cracked, and that cutting down rejects moves back just the new slabs, with theirs. The loss that a quarry's page gives is only tested. (slicing.stet, entry.stet, block.stet)

**Every slab is in just one place:** in stock, sold, a reject, broken or cut down. That's proved, and so is that each batch has in each place just what the log says, with the thickness and cut of the sawing that it came from. It's also proved that cutting down never makes stone, that neither it nor a breakage changes a block's uncut stone or its blade loss, and that the list of what can still be cut down has all the rejects and broken slabs, and nothing else. A block's totals of good slabs and rejects are only tested. (batch.stet, ledger.stet, block.stet, stock.stet)

**Stone that gave no good slab and no piece never adds to quality.** That's proved, and so is that quality is the share that gave good slabs, with their cuts, or remains as pieces, to the nearest tenth of a point. (grain.stet)

**Nothing mixes sample blocks with your own,** short of opening an older book or backup that has both. That's only tested, for each way to fill the book and to undo a deletion, with two tabs open. A browser has no lock between tabs, so it doesn't cover two that save in the same instant. (site/src/book.stet)

**An entry is accepted just when the stone for it is there.** That's proved for sawing, pieces, waste, finishing, sales, breakages and cuttings: it has to fit, there has to be enough left, and its date can't be before the yard had that stone. Slabs that are cut down have to be smaller, and are proved to fit just when some rows and columns of them do. Which reason a refusal gives is only tested. (ledger.stet, block.stet, measures.stet)

**Nothing is sold twice.** It's proved that a sale takes just its count from just its batch, that no batch sells more than its good slabs, that no entry made after a piece's sale can saw, scrap or sell it, and that a block's stock lists all that's unsold and nothing else. What the sales brought in is only tested. So is that a form closes if another tab changes the entry that made its slabs or its piece, or one that those slabs were cut down from. (ledger.stet, stock.stet)

**A correction or a removal touches only the entry that it names.** It's proved that the others stay as they were and in their order, that the change is accepted just when every entry can still stand, and that a refused one leaves the block as it was. Undo, deleting a block and restoring a backup replace whole blocks, and are only tested. (block.stet)

**Each quarry is judged on its own latest finished blocks.** It's proved that every block is listed once, under the quarry that has its name, and that quarries are in order of cost. So is that a quarry's figures come from the total of just its latest finished blocks. Which spellings count as one name is only tested. (quarry.stet, evidence.stet, grain.stet)

**The highest price keeps your margin.** It's proved that the expected sales, sawing and cost follow from the grain and your rates, to the nearest square centimetre and paisa, once just the big pieces have been sawn on paper and have cracked in proportion. So is that the price is the highest whole rupee that keeps the margin, that it never loses money, that more cracks never raise it while the big pieces stay the same, and that the verdict on an asking price agrees with it. The forecast is proved never to say "Profit" of a load that loses money, or "Loss" of one that doesn't. Within two rupees, it says "About even". At the same freight and rates, it's proved that Next load gives the price on the quarry's card. That the screen opens on that freight and those rates, and follows them until they're typed over, is only tested. (grain.stet, outlook.stet, quarry.stet, load.stet)

**A block's amounts for waste add up to its "Paid for waste", which is never more than its delivered cost.** That's proved, and so is that it's the nearest rupee that isn't more, that uncut stone has no part in it, and that just the kinds of waste that the block has are listed, each within a rupee of its exact amount. Which kind gets a spare rupee is only tested. (waste.stet)

**A quarry's cost of waste comes from just the blocks that it's judged on.** It's proved that each counts at its own price and freight, sawn on paper to the standard thickness, and never for more than it cost, and that their total is divided by their weight, to the nearest rupee. It's also proved that a quarry is picked as most wasteful just when another is judged too, and every other that's judged has a lower figure. That the mark is drawn on its card is only tested. (evidence.stet, quarry.stet)

**Where the proofs stop.** They cover calls that finish, so they don't rule out an overflow. That every screen works on whatever a form or a restore accepts is tested, with the most extreme sizes, rates, dates and ids, and the prices with 6,000 of the largest blocks from each of three quarries. The limits on a measurement or a price are checked as it's typed or loaded. These are only tested too:

- turning measurements into volumes
- the forecast's amounts, the worst-block price and the rival's price on Next load
- the quality chart, the headline, the yard's totals and the spreadsheet
- all that the page draws and saves, and two tabs at once

The ledger, each slab's fate, the ranking, the pricing of pieces and Next load's other prices are each compared with a plain model on generated books, and the page tests read back figures that were worked out by hand.

A block's claims are part of its saved type, so changing them, `ledger_for` or how a log is replayed needs `stet accept`, which takes some minutes.

## How the book reckons

- **A big piece is priced as standard slabs.** It's big if the standard slab fits the size that it was set aside at, and what's left is at least one standard slab with its cut. Selling it makes no difference. On paper it pays for its sawing, and turns out sound and cracked in the same proportion, by volume, as all the stone really sawn from the blocks being priced together. That's a quarry's recent blocks, or one block alone for its own cost and for the worst-block price. If nothing was sawn from them, it keeps the rate for pieces, as every smaller piece does.
- **Such a piece's cracks are a guess, and no trim is allowed for.** It changes money alone: a slab's cost, the ranking, every price and the forecast. In tallies, quality, the cost of waste, Stock and "Slab from a tonne" it's still a piece.
- **Quality is the share of the stone that gave good slabs, with their cuts, or remains as pieces,** sold or not. A slab that the yard then lost still counts, and one that showed a crack doesn't. That goes for blocks, quarries, trends and the chart.
- **A reject's cut counts as blade loss,** both in a block's tally and in its quarry's, though it isn't sound. A quarry's tally is at the standard thickness, so it differs from the sum of its blocks' if they were sawn to another.
- **The last sliver of a block counts against its quarry,** as trim, though its size depends on the thickness. So do thin slabs that crack on the saw, as flaws.
- **A very high rate for pieces can give a cost below nothing,** which ranks first.
- **Entries count in the order that they're made,** whatever their dates.
- **A slab that shows a hidden crack becomes one of its batch's rejects,** everywhere. One that breaks in handling is "Lost in the yard" in its block's tally, and still a good slab for its quarry, whose page gives that loss apart.
- **Cutting down makes a new batch of good slabs,** with the old thickness and saw cut. Each has to be smaller in area than the old slab, and they have to fit it in rows and columns, all the same way round. What's saved from rejects becomes sound stone, with its share of the saw's cut. What's saved from broken slabs leaves "Lost in the yard", and the offcuts of good slabs go there. Other offcuts stay where they were, and can't be cut again.
- **Prices allow nothing for the yard's losses or for edge cutting,** neither its cost nor its blade. **Small slabs are priced by area like any others,** however small they are.
- **A breakage's form starts with no cause chosen,** since that decides who's blamed. Correcting a cutting can't change which slabs it took, so remove it and log it again.
- **Breaking and cutting down can't be dated before the batch was made.** That's the only limit on the past, so a cutting may be dated before the breakage that it follows in the log.
- **A block's "Good slabs" are those sold or in stock,** and its rejects are the cracked slabs not yet cut down. The spreadsheet agrees. "Lost in the yard" is its last column, so the older ones haven't moved.
- **A block's "Paid for waste" is its delivered cost, times the share of its volume that its tally calls waste:** the blade, awkward shape, flaws and what's lost in the yard. Uncut stone isn't waste, so a partly sawn block shows its waste so far. Sawing charges and sales play no part.
- **That's rounded to the nearest rupee, unless it would then be more than the block cost.** So a block of ₹100.60 that was all wasted shows ₹100, beside a cost that's shown as ₹101.
- **Each kind of waste that the block has gets whole rupees, which add up to that.** Each is rounded down, and the rupees left over go to those that lost most by it, so each is within a rupee of its exact amount.
- **A quarry's "Waste costs … a tonne" is what was paid for the waste in the blocks that it's judged on, divided by their weight,** to the nearest rupee. Each block counts at its own price and freight, and is rounded first only up to a thousandth of a paisa. Its waste is as in the quarry's tally: the blade, awkward shape and flaws at the standard thickness and cut, with pieces left as pieces. Thinner slabs and the yard's losses are the yard's doing, so they move a block's figure and never its quarry's, and the blocks' pages needn't add up to it.
- **"Most wasteful" marks the card that shows the highest of those figures.** None is marked if another card shows the same rupees, or if only one quarry is judged.
- **Each slab costs one pass of the blade** across its face. Cuts that square a block count with its trim.
- **A block's volume is length × width × height,** so the air around a lumpy one ends up as awkward shape. Prices go by weight, and aren't affected.
- **A quarry is judged on its last four finished blocks,** with any others bought the same day. A partly sawn block would flatter it, since most trim is written off last. Its highest price allows for the freight of its newest block, finished or not. Among one day's blocks that's the one with the highest mark, or if a mark is there twice, the dearer.
- **Prices use the rates in Settings, and not past sales,** because thin slabs sell for less, and that isn't the quarry's doing. Next load recalls the last sale of slabs of the standard thickness, cut down or not, and takes another rate.
- **Sold slabs and pieces stay in the tally,** as stone that the block gave.
- **A deleted block has a ten-second Undo,** and nothing asks first.
- **Saving a block of your own clears the sample,** and the form says so first. It takes no number, spelling or freight from the sample. A sample block's purchase can't be corrected, nor its quarry renamed, but its log is free to try.
- **Undo doesn't mix the two kinds.** Putting back your own block clears a sample that has been opened since, and a sample block isn't put back among yours. An older book or backup that has both keeps both until the sample is next cleared, which keeps all of your own. There, a rename moves only your blocks.
- **An absurd figure is worked out and shown in full.** A backup is refused as damaged if a block's id couldn't be part of an address. A log whose ids have been edited past a million million is numbered afresh.
- **What can't be read is left out, with a warning on every screen.** Such settings give way to the starting guesses. Such a block is in no new backup, and restoring one erases it, after saying so.

## Stet's parts

It uses the look, extra/data_table, icons, uploads' file button, and the dialog, toasts, menus, tooltips and combobox widgets. It leaves these:

- **extra/undo** keeps versions of one value, and here each block is its own record, which other tabs may change. Undo is a toast that puts one block back.
- **dialog.confirm** declined its own question when Settings was opened by its address, so restoring a backup asks with an AlertDialog.
- **widgets/tabs** isn't needed, since each screen has an address.
- **extra/data_table** isn't used for a block's log, the chart's figures or the short sums, which have a fixed order and nothing to sort or filter.
