# Reviews

## 9 January 2027, at be37b02

One bug, which needs a browser that's short of space. Unless an example says otherwise, the settings are the starting ones, and a block is 200 × 100 × 100 cm and 5 t, at ₹2,500 plus ₹500 freight. Its slabs are 200 × 100 cm × 30 mm with a 7 mm cut, and it's finished as awkward shape.

### What was tried

All in Chromium, on the built site:

- Twenty random books, with mixed thicknesses, pieces, breakages, cuttings, unfinished blocks and blocks bought on one day, against sums written afresh. The slab cost, cost of waste and highest price agreed on all 58 cards, and "Paid for waste" on all 60 blocks that were read.
- Typing key by key: commas, Devanagari digits, too many decimals, a two-digit year, and a quarry's name with `& # + % / ?` and Hindi. Each was read rightly or refused.
- Double clicks on Save and Remove, saving each kind of entry unchanged, and going back through the history with a form open.
- A correction, a rename and a restore in one tab, under an open form in another.
- Backups that are cut short, doubled, empty or start with a byte-order mark, and a full store.
- A book of 5,000 blocks. Restoring it, opening it, selling and renaming a quarry each took under two seconds.

### Bugs

**1. A restore that can't be saved is called a success, and leaves the old blocks with the backup's settings.**

- **Input:** The book has one block with 24 good slabs, and slabs sell at ₹60, so its card says "Pay at most ₹3,220". The browser has too little room for a backup whose slabs sell at ₹100. (Here that was a quota of 300,000 bytes, set by DevTools' `Storage.overrideQuotaForOrigin`, and a backup of 5,000 blocks.) Restore it, and then load the page again.
- **Right answer:** The page says that the restore failed, and the book is either all the old one or all the backup. The question promised to replace the blocks and the settings together, and prices from one book's stone at another's rates are true of neither.
- **What it did:** It said "The backup is restored.", while the general warning that changes couldn't be saved also showed, and the browser asked before leaving. After the reload the old block was back, but the ₹60 was gone for good. The card said "Pay at most ₹6,526", twice the right price, with no warning anywhere.

### For the owner to decide

Each follows a rule or a gap that README.md gives, but could hurt. The worst is first.

1. **The worst block's price can be above the quarry's own.** One block gives 2 good slabs and a piece of 200 × 100 × 60 cm, and another 18 good slabs and 9 rejects. Next load says "Pay at most ₹2,359", and that ₹2,500 misses the margin, but gives ₹2,755 "to keep your margin on its worst recent block". The quarry's slab costs ₹722, though its two blocks' cost ₹584 and ₹659. Should the cautious price ever be the higher one?
2. **Flaws that are thrown out don't count against a big piece, so worse stone can get a higher price.** Two quarries each have a block with a piece of 200 × 100 × 37 cm, finished as flaws. One gave 7 good slabs and 7 rejects: 32.2% flaws, ₹954 a slab, at most ₹1,360. The other gave 5 good slabs and no rejects: 44.5% flaws, ₹679 a slab, at most ₹2,600.
3. **One slab can decide a whole big piece.** With a piece of 200 × 100 × 90 cm and one good slab, the card says at most ₹4,733. If that slab is a reject, no price keeps the margin. Neither card says that it's nearly all a guess.
4. **Flawless stone can be "Most wasteful",** because the standard blade's loss counts, and a kept piece has none yet. A ₹4,000 block that gives 27 good slabs is 99.9% sound, and is marked at ₹855 a tonne, nearly all of it blade. A block with 3 good slabs, 3 rejects and a piece of 200 × 100 × 70 cm shows ₹630.
5. **Removing a sawing from a finished block blames the quarry, with no warning.** Of two sawings of 12 good slabs, remove one. Its stone becomes awkward shape, and the highest price falls from ₹4,460 to ₹1,980. Finishing a block with that much left is questioned.
6. **An entry can be lost between two tabs.** Two sawings of one block were saved in the same instant. Both forms closed, and only one sawing was kept. Saved 50 ms apart, both were.
7. **The wrong Undo loses an entry.** Remove two entries from a block, and there are two toasts with the same words. The older one's Undo is refused and goes, so only the second entry can be put back.
8. **Fit is checked against the block as it was bought.** After 24 slabs have left 11 cm of its height, a piece of 60 × 60 × 60 cm is accepted.
9. **"Red Hill" with two spaces is another quarry,** whose card looks the same. Renaming one merges them.
