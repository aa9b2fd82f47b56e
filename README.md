# Yield Book

A sandstone yard's log. It follows each block through sawing and sale, and shows which quarry's stone is really cheapest for a usable slab, and the most that's worth paying for the next load. It runs in the browser with no server, and keeps the book there. The first visit opens on a made-up sample yard.

It's written in Stet, whose pages are experimental. It has been tried only in Chromium.

## Using it

1. **Add a block** as it arrives, with its quarry, size, weight, price and freight.
2. On the block's page, **log sawing** (good slabs and cracked rejects), **set aside** reusable pieces, and **throw out** lumps for their shape or their flaws. The blade's loss is worked out for you.
3. **Finish the block** once only trim is left. It then counts toward its quarry.
4. Sell slabs, and sell, saw or scrap pieces, from the block or from **Stock**.
5. **Quarries** ranks them and charts their quality. **Next load** weighs an asking price.

Put your own rates, margin and standard slab in **Settings**, since the ones it starts with are guesses. Backups and a spreadsheet are there too. Any entry can be corrected or removed, unless a later one depends on it.

    stet run --watch    # serves it at http://127.0.0.1:8080
    stet prove          # proves the claims
    stet test           # runs the tests, which need Node 22.15 or later, and Chromium
    stet release        # writes the site to site/dist

A host has to serve the site at its top, and answer every address with index.html.

## The rules, and what's proved

The rules are in site/src/rules, which has no vars or views.

**Slabs, pieces, waste and uncut stone always add up to the block's volume.** That's proved to the cubic millimetre for every block that can exist, including one that's been corrected or loaded from a file. So is that the rounded volumes and percentages of a tally add up, that a refused change leaves the block as it was, and that sawing from a block isn't refused for lack of room when it fits. (ledger.stet, block.stet, tally.stet)

**A partly sawn block never has its uncut stone counted as waste.** It's proved that until a block has a "finish" entry, all the stone that its entries haven't measured off is uncut, and its waste is no more than they have measured. It's also proved that the blocks picked to judge a quarry on have no uncut stone. That they're the latest ones is only tested. (block.stet, quarry.stet)

**Blade losses from thinner slabs are never blamed on the quarry.** A quarry is judged on its *grain*: how much sound and how much cracked stone went into the saw, and how much was set aside or thrown out. That's sawn again on paper into one standard slab. It's proved that two logs which differ only in how the same stone was sliced keep the same grain after each entry, and that a sawing with no rejects adds nothing to the shape and flaws that a quarry is charged with. That quality, cost and price then come out the same is only tested. (grain.stet)

**The highest price keeps your margin.** Given what a weight of stone is expected to sell for and cost to saw, it's proved that the price is the highest whole rupee that keeps the margin, that it never loses money, and that the verdict on an asking price agrees with it. It's proved that quarries are listed in order of cost. Working out those expected sales and costs is only tested. (outlook.stet, quarry.stet)

Also only tested: turning measurements into volumes, whether a slab fits, the other prices on Next load, and all that the page draws and saves. The ledger is compared with a plain model on generated logs, and the page tests read back figures that were worked out by hand.

## What the brief left open

- **A reject's cut counts as blade loss,** both in a block's tally and in its quarry's. A quarry's tally is at the standard thickness, so it differs from the sum of its blocks' if they were sawn to another.
- **Each slab costs one pass of the blade** across its face. Cuts that square a block count with its trim.
- **A block's volume is length × width × height,** so the air around a lumpy one ends up as awkward shape. Prices go by weight, and aren't affected.
- **A quarry is judged on its last four finished blocks,** with any others bought the same day. A partly sawn block would flatter it, since most trim is written off last. Its highest price allows for the freight of its newest block, finished or not.
- **Prices use the rates in Settings, and not past sales,** because thin slabs sell for less, and that isn't the quarry's doing. Next load recalls the last sale of standard slabs, and takes another rate.
- **Sold slabs and pieces stay in the tally,** as stone that the block gave.
- A slab that's broken in the yard after it was logged has no entry of its own.

## Stet's parts

It uses the look, extra/data_table, icons, uploads' file button, and the dialog, toasts, menus, tooltips and combobox widgets. It leaves these:

- **extra/undo** keeps versions of one value, and here each block is its own record, which other tabs may change. Undo is a toast that puts one block back.
- **dialog.confirm** declined its own question when Settings was opened by its address, so restoring a backup asks with an AlertDialog.
- **widgets/tabs** isn't needed, since each screen has an address.
- **extra/data_table** isn't used for a block's log or for the short sums, which have a fixed order and nothing to sort or filter.
