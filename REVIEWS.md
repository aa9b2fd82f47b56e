# Reviews

The three bugs below have since been fixed, and so have the second review's points 3, 5 and 7. The other points still stand.

## 9 January 2027, at be37b02

One bug, which needs a browser that's short of space. Unless an example says otherwise, the settings are the starting ones, and a block is 200 × 100 × 100 cm and 5 t, at ₹2,500 plus ₹500 freight. Its slabs are 200 × 100 cm × 30 mm with a 7 mm cut, and it's finished as awkward shape.

### What was tried

All in Chromium, on the built site:

- Twenty random books, with mixed thicknesses, pieces, breakages, cuttings, unfinished blocks and blocks bought on one day, against sums written afresh. The slab cost, cost of waste and highest price agreed on all 58 cards, and "Paid for waste" on all 60 blocks that were read.
- Typing key by key: commas, Devanagari digits, too many decimals, a two-digit year, and a quarry's name with `& # + % / ?` and Hindi. Each was read rightly or refused.
- Double clicks on Save and Remove, saving each kind of entry unchanged, and going back through the history with a form open.
- A correction, a rename and a restore in one tab, under an open form in another.
- Backups that are cut short, doubled, empty or start with a byte-order mark, and a full store.
- A book of 5,000 blocks. Restoring it, opening it, selling and renaming a quarry each took under two seconds.

### Bugs

**1. A restore that can't be saved is called a success, and leaves the old blocks with the backup's settings.**

- **Input:** The book has one block with 24 good slabs, and slabs sell at ₹60, so its card says "Pay at most ₹3,220". The browser has too little room for a backup whose slabs sell at ₹100. (Here that was a quota of 300,000 bytes, set by DevTools' `Storage.overrideQuotaForOrigin`, and a backup of 5,000 blocks.) Restore it, and then load the page again.
- **Right answer:** The page says that the restore failed, and the book is either all the old one or all the backup. The question promised to replace the blocks and the settings together, and prices from one book's stone at another's rates are true of neither.
- **What it did:** It said "The backup is restored.", while the general warning that changes couldn't be saved also showed, and the browser asked before leaving. After the reload the old block was back, but the ₹60 was gone for good. The card said "Pay at most ₹6,526", twice the right price, with no warning anywhere.

### For the owner to decide

Each follows a rule or a gap that README.md gives, but could hurt. The worst is first.

1. **The worst block's price can be above the quarry's own.** One block gives 2 good slabs and a piece of 200 × 100 × 60 cm, and another 18 good slabs and 9 rejects. Next load says "Pay at most ₹2,359", and that ₹2,500 misses the margin, but gives ₹2,755 "to keep your margin on its worst recent block". The quarry's slab costs ₹722, though its two blocks' cost ₹584 and ₹659. Should the cautious price ever be the higher one?
2. **Flaws that are thrown out don't count against a big piece, so worse stone can get a higher price.** Two quarries each have a block with a piece of 200 × 100 × 37 cm, finished as flaws. One gave 7 good slabs and 7 rejects: 32.2% flaws, ₹954 a slab, at most ₹1,360. The other gave 5 good slabs and no rejects: 44.5% flaws, ₹679 a slab, at most ₹2,600.
3. **One slab can decide a whole big piece.** With a piece of 200 × 100 × 90 cm and one good slab, the card says at most ₹4,733. If that slab is a reject, no price keeps the margin. Neither card says that it's nearly all a guess.
4. **Flawless stone can be "Most wasteful",** because the standard blade's loss counts, and a kept piece has none yet. A ₹4,000 block that gives 27 good slabs is 99.9% sound, and is marked at ₹855 a tonne, nearly all of it blade. A block with 3 good slabs, 3 rejects and a piece of 200 × 100 × 70 cm shows ₹630.
5. **Removing a sawing from a finished block blames the quarry, with no warning.** Of two sawings of 12 good slabs, remove one. Its stone becomes awkward shape, and the highest price falls from ₹4,460 to ₹1,980. Finishing a block with that much left is questioned.
6. **An entry can be lost between two tabs.** Two sawings of one block were saved in the same instant. Both forms closed, and only one sawing was kept. Saved 50 ms apart, both were.
7. **The wrong Undo loses an entry.** Remove two entries from a block, and there are two toasts with the same words. The older one's Undo is refused and goes, so only the second entry can be put back.
8. **Fit is checked against the block as it was bought.** After 24 slabs have left 11 cm of its height, a piece of 60 × 60 × 60 cm is accepted.
9. **"Red Hill" with two spaces is another quarry,** whose card looks the same. Renaming one merges them.

## 9 January 2027, second review, at ec8e64c

Two small bugs, and a second way into the bug above, which is still open. No sum was found wrong. The examples use the same block and settings as those above.

### What was tried

All in Chromium, on the built site, and where the first review didn't look:

- Twelve random books of 24 blocks, against sums written afresh. They agreed on all 288 rows of the spreadsheet, Stock's totals, 28 trends, the yard's losses, and the forecast and other prices of 36 loads. Each book came back whole from its own backup.
- Searching and sorting the tables, and spreadsheet cells such as `=1+1`, `007` and Hindi.
- A tab that's frozen in the background, or brought back by Back, while another logs or replaces an entry. Nothing was lost.
- Seven browser languages in time zones from −11 to +14 hours, plain http, losing the network, and killing the browser during a restore.
- Every screen at seven sizes from 320 px up, double taps, a held Enter key, and the quarry box by keyboard.
- A book of 121 quarries, with a log of 600 entries.

### Bugs

**1. A piece's sale goes through after another tab has sawn most of the piece.**

- **Input:** Set aside a piece of 200 × 100 × 37 cm. On Stock, press its Sell and type ₹2,200. In another tab, saw 9 good slabs from it, which leaves a tenth. Go back, and save the sale.
- **Right answer:** The form closes. README.md says that it does "if another tab changes the slabs or the piece that it was opened for", and the price was for the whole piece.
- **What it did:** The form stayed open and looked the same. The log then had both the 9 slabs and "Sold a piece for ₹2,200", of "200 × 100 × 37 cm", so it reads as if the same stone went twice. The tally counts it once.

**2. Searching the blocks for a slab's cost goes by a number that isn't shown.**

- **Input:** A block has 24 good slabs, so its "Cost a slab" on Blocks is ₹477. Search for `477`.
- **Right answer:** That block, just as `2500` finds a block by its price.
- **What it did:** It said "No results". `4103`, which is nowhere in the table, found the block.

**The first review's bug doesn't need a full browser.** With its one-block book, I restored a backup of 3,000 blocks, and killed the browser a tenth of a second after "Replace my book". The page had already said "The backup is restored." It opened again with the old block at the backup's rates, "Pay at most ₹6,526", and no warning. Killed at once or after three tenths, it had one book or the other, whole.

### For the owner to decide

Each follows the ticket, or a rule or a gap that README.md gives, but could hurt. The worst is first.

1. **The air around a lumpy block is billed as waste.** Two quarries each sell 5 t for ₹15,000, and each block gives 24 good slabs. One measures 200 × 100 × 100 cm, and the lumpy one 215 × 115 × 110 cm. The same stone was lost from both, but they show ₹840 and ₹1,412 a tonne, and the lumpy one is "Most wasteful". Air weighs nothing and wasn't paid for, which a quarry owner could point out. The form doesn't question that size.
2. **Trimming slabs to size is the quarry's fault or the yard's, by how it's logged.** A block ends as 24 slabs of 180 × 60 cm. Logged as sawn at that size, its card says ₹764 a slab, ₹1,834 of waste and at most ₹2,178. Logged as sawn at 200 × 100 cm and then cut down, it says ₹477, ₹840 and ₹4,460.
3. **A rate that's tried on the sample stays in the real book.** The sample says "try anything". Save ₹150 for slabs, press "Start my own book", and log a block of 24 good slabs. Its card says "Pay at most ₹10,660", in place of ₹4,460. The starting guesses aren't flagged either: the page calls them "your rates and margin", and only README.md says to replace them.
4. **Rejects that are cut into tiles count as flawless stone.** A ₹2,400 block gives 24 rejects and no good slab, and each is cut into 50 tiles of 20 × 20 cm. Its quarry shows no flaws, is "really cheapest", and is forecast "About 222 standard slabs" from 25 t. A quarry whose ₹2,500 block gave 24 good slabs is "Most wasteful".
5. **A quarry that's getting worse can show "Up".** Twelve monthly blocks of 24 slabs each give 8, 8, 8, 8, 24, 24, 24, 24, 22, 20, 18 and 16 good ones. The card says "Up 11.1 points", in green, because it compares the last four with all the earlier ones. It doesn't say since when.
6. **"You've been paying" leaves out the newest price.** After a block of 24 good slabs, buy one at ₹5,000 and start sawing it. The card stays green, with "Pay at most ₹4,460" and "You've been paying ₹2,500". The newest freight does count at once, so a block entered at ₹0 until the truck's bill comes raises that price to ₹4,960.
7. **The log gives a piece's first size when only its end is scrapped or sold.** Saw 9 slabs from a piece of 200 × 100 × 37 cm, and scrap the last 0.074 m³. The log says "Scrapped a piece for flaws", "200 × 100 × 37 cm", which is ten times as much.
8. **A sawing that just fits can be refused,** since the last slab is charged a cut too. 19 slabs with 18 cuts between them take 69.6 cm, but a block that's 70 cm high refuses them.
9. **Searching Stock for `20 mm` lists the 30 mm slabs too,** since "20" is in "200" and "2026". No filter picks a thickness.
