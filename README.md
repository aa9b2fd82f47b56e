# Yield Book

A sandstone yard's log. It follows each block through sawing and sale, and shows which quarry's stone is really cheapest for a usable slab, and the most that's worth paying for the next load. It runs in the browser with no server, and keeps the book there. The first visit opens on a made-up sample yard.

It's written in Stet, whose pages are experimental. It has been tried only in Chromium.

## Questions for the owner

The spec doesn't settle these, and no proof rules them out. Settle the first three before relying on the figures. The examples are a 2 m³, 5-tonne block at the starting rates.

1. **Should a piece that's waiting for the saw lower its quarry's price?** It's valued at the rate for pieces, and its block counts as finished. Setting half of a good block aside takes the highest price from ₹4,527 to ₹2,334 a tonne, until that half is sawn. If pieces are rated above what the stone cost, a slab's cost can even be below nothing, and rank first. The alternative is to value an unsold piece as the slabs that it would give.
2. **Should cracked stone ever count as sound?** Quality is all but shape and flaws, and a reject's cut is blade loss. So a block whose every slab cracks is "18.9% sound". One with 10 good slabs and 10 rejects (59.5%) beats one with 11 good slabs and the rest trim (55.0%). Costs and prices aren't affected. The alternative is to count only the stone that gave good slabs or pieces.
3. **Should real blocks be kept apart from the sample?** One that's added under a sample quarry's name is judged along with the made-up ones. "Start my own book" keeps every block that was added, even as a trial, and erases every sample block, even one that was corrected into a real one. The alternative is a separate book for the sample.
4. **Should the last sliver of a block count against its quarry?** It's trim, and its size depends on the thickness. A flawless block gives ₹5,080 at 30 mm, ₹5,040 at 25 mm and ₹4,912 at 50 mm. The alternative is to excuse up to one slab's worth. Thin slabs that crack on the saw count as flaws too.
5. **Does the yard need an entry for a slab that breaks after it's logged?** Correcting it to a reject blames the quarry, and selling it for nothing is recalled as the last rate.
6. **Should dates be checked against each other?** Entries count in the order that they're made. So a block's finish, or a piece's sale, can be dated before its last sawing. The log then reads oddly, but no figure changes.
7. **Should the forms' limits be tighter?** They take figures that overflow together. A 4 m cube that gives one 1 cm tile, sawn at ₹10,000 a square foot, breaks the rival's price on Next load. A backup that's been edited to have the largest possible entry id leaves a block that takes no more entries.
8. **Is Undo enough for a deleted block?** It lasts ten seconds, and nothing asks first. Nor does anything ask before a half-filled form is left, or remind anyone to make a backup, though a browser may clear what a site has saved.

## Using it

1. **Add a block** as it arrives, with its quarry, size, weight, price and freight.
2. On the block's page, **log sawing** (good slabs and cracked rejects), **set aside** reusable pieces, and **throw out** lumps for their shape or their flaws. The blade's loss is worked out for you.
3. **Finish the block** once only trim is left. It then counts toward its quarry.
4. Sell slabs, and sell, saw or scrap pieces, from the block or from **Stock**.
5. **Quarries** ranks them and charts their quality. **Next load** weighs an asking price.

Put your own rates, margin and standard slab in **Settings**, since the ones it starts with are guesses. Backups and a spreadsheet are there too. Any entry can be corrected or removed, unless a later one depends on it.

    stet run --watch    # serves it at http://127.0.0.1:8080
    stet prove          # proves the claims
    stet test           # runs the tests, which need Node 22.15 or later, and Chromium
    stet release        # writes the site to site/dist

A host has to serve the site at its top, and answer every address with index.html.

## The rules, and what's proved

The rules are in site/src/rules, which has no vars or views. Longer proofs are in its proofs/ folder.

**Slabs, pieces, waste and uncut stone always add up to the block's volume.** That's proved to the cubic millimetre for every block that can exist, including one that's been corrected or loaded from a file. So is that its slabs, its pieces and each cause of waste are just what its log says, and that the rounded volumes and percentages of a tally add up. (ledger.stet, block.stet, logged.stet, tally.stet)

**A partly sawn block never has its uncut stone counted as waste.** It's proved that until a block has a "finish" entry, all the stone that its entries haven't measured off is uncut, and its waste is no more than they have measured. It's also proved that a block with any uncut stone has no part in its quarry's quality or cost. Only its freight can reach the highest price. (block.stet, quarry.stet)

**Blade losses from thinner slabs are never blamed on the quarry.** A quarry is judged on its *grain*: how much sound and how much cracked stone went into the saw, and how much was set aside or thrown out. That's sawn again on paper into one standard slab. It's proved that if two books differ only in how the same stone was sliced, at any thickness and with any blade, each quarry gets the same quality, trend, cost and highest price in both. "The same stone" means that the logs match entry for entry, and that each sawing takes the same sound and cracked volumes. If thinner slabs leave the foreman more or less trim, that does count. It's also proved that a sawing with no rejects adds nothing to the shape and flaws that a quarry is charged with. (slicing.stet, grain.stet, evidence.stet)

**An entry is accepted just when the stone for it is there.** That's proved for sawing, pieces, waste, finishing and sales: it has to fit, there has to be enough left, and its date can't be before the yard had that stone. Which reason a refusal gives is only tested. (ledger.stet, block.stet, measures.stet)

**Nothing is sold twice.** It's proved that a sale takes just its count from just its batch, that no batch sells more than its good slabs, that no entry made after a piece's sale can saw, scrap or sell it, and that a block's stock lists all that's unsold and nothing else. What the sales brought in is only tested. So is that a form closes if another tab changes the entry that made its slabs or its piece. (ledger.stet, stock.stet)

**A correction or a removal touches only the entry that it names.** It's proved that the others stay as they were and in their order, that the change is accepted just when every entry can still stand, and that a refused one leaves the block as it was. Undo, deleting a block and restoring a backup replace whole blocks, and are only tested. (block.stet)

**Each quarry is judged on its own latest finished blocks.** It's proved that every block is listed once, under the quarry that has its name, and that quarries are in order of cost. So is that a quarry's figures come from the total of just its latest finished blocks, and that its quality is all but its shape and flaws, to within 0.2 of a point. Which spellings count as one name is only tested. (quarry.stet, evidence.stet, grain.stet)

**The highest price keeps your margin.** It's proved that the expected sales, sawing and cost follow from the grain and your rates, to the nearest square centimetre and paisa. So is that the price is the highest whole rupee that keeps the margin, that it never loses money, that stone turning out cracked never raises it, and that the verdict on an asking price agrees with it. The forecast is proved never to say "Profit" of a load that loses money, or "Loss" of one that doesn't. Within two rupees, it says "About even". At the same freight and rates, it's proved that Next load gives the price on the quarry's card. That the screen opens on that freight and those rates, and follows them until they're typed over, is only tested. (outlook.stet, quarry.stet, load.stet)

**Where the proofs stop.** They cover calls that finish, so they don't rule out an overflow, and the most extreme figures that the forms take can cause one (question 7). The limits on a measurement or a price are checked as it's typed or loaded. These are only tested too:

- turning measurements into volumes
- the forecast's amounts, the worst-block price and the rival's price on Next load
- the quality chart, the headline, the yard's totals and the spreadsheet
- all that the page draws and saves, and two tabs at once

The ledger, the ranking and Next load's other prices are each compared with a plain model on generated books, and the page tests read back figures that were worked out by hand.

A block's claims are part of its saved type, so changing them or `ledger_for` needs `stet accept`, which takes some minutes.

## What the brief left open

- **A big piece is priced as standard slabs.** It's big if the standard slab fits the size that it was set aside at, and what's left is at least one standard slab with its cut. Selling it makes no difference. On paper it pays for its sawing, and turns out sound and cracked in the same proportion, by volume, as all the stone really sawn from the blocks being priced together. That's a quarry's recent blocks, or one block alone for its own cost and for the worst-block price. If nothing was sawn from them, it keeps the rate for pieces, as every smaller piece does.
- **Such a piece's cracks are a guess, and no trim is allowed for.** It changes money alone: a slab's cost, the ranking, every price and the forecast. In tallies, quality, Stock and "Slab from a tonne" it's still a piece.
- **Quality is the share of the stone that gave good slabs, with their cuts, or remains as pieces,** sold or not. That goes for blocks, quarries, trends and the chart.
- **A reject's cut counts as blade loss,** both in a block's tally and in its quarry's, though it isn't sound. A quarry's tally is at the standard thickness, so it differs from the sum of its blocks' if they were sawn to another.
- **Each slab costs one pass of the blade** across its face. Cuts that square a block count with its trim.
- **A block's volume is length × width × height,** so the air around a lumpy one ends up as awkward shape. Prices go by weight, and aren't affected.
- **A quarry is judged on its last four finished blocks,** with any others bought the same day. A partly sawn block would flatter it, since most trim is written off last. Its highest price allows for the freight of its newest block, finished or not. Among one day's blocks that's the one with the highest mark, or if a mark is there twice, the dearer.
- **Prices use the rates in Settings, and not past sales,** because thin slabs sell for less, and that isn't the quarry's doing. Next load recalls the last sale of standard slabs, and takes another rate.
- **Sold slabs and pieces stay in the tally,** as stone that the block gave.
- **Saving a block of your own clears the sample,** and the form says so first. It takes no number, spelling or freight from the sample. A sample block's purchase can't be corrected, nor its quarry renamed, but its log is free to try.
- **Undo doesn't mix the two kinds.** Putting back your own block clears a sample that has been opened since, and a sample block isn't put back among yours. An older book or backup that has both keeps both until the sample is next cleared, which keeps all of your own. There, a rename moves only your blocks.
- **What can't be read is left out, with a warning on every screen.** Such settings give way to the starting guesses. Such a block is in no new backup, and restoring one erases it, after saying so.

## Stet's parts

It uses the look, extra/data_table, icons, uploads' file button, and the dialog, toasts, menus, tooltips and combobox widgets. It leaves these:

- **extra/undo** keeps versions of one value, and here each block is its own record, which other tabs may change. Undo is a toast that puts one block back.
- **dialog.confirm** declined its own question when Settings was opened by its address, so restoring a backup asks with an AlertDialog.
- **widgets/tabs** isn't needed, since each screen has an address.
- **extra/data_table** isn't used for a block's log, the chart's figures or the short sums, which have a fixed order and nothing to sort or filter.
