// The book as a file: a backup that can be restored, and a spreadsheet for the accountant.
import csv
import json { Json }
import ./block { Block }
import ./stock
import ./tally { cubic_metres }
import ./terms { Terms }

pub data Backup { yard_terms: Terms, blocks: List<Block> }
  where has_distinct_ids(blocks), "each block needs an id of its own"

pub Backup is Json { is_saved = true }

fn has_distinct_ids(blocks: [Block]) -> Bool {
  Set.of(blocks.map(block => block.id)).size == blocks.size
    and blocks.all(block => not block.id.is_empty())
}

// It's none if the text is damaged, or if a block's id couldn't be part of that block's address.
pub fn Backup.read(text: Str) -> Backup? {
  found = try json.try_decode<Backup>(text)
  for block in found.blocks {
    address: Href = "/blocks/{block.id}"
    if not address.is_valid() { return none }
  }

  found
}

const headings: List<Text> = [
  "Block", "Quarry", "Bought on", "Stage", "Weight (t)", "Price (Rs/t)", "Freight (Rs/t)",
  "Good slabs", "Rejects", "Sales (Rs)", "Volume (m3)", "Slabs (m3)", "Pieces (m3)", "Blade (m3)",
  "Shape (m3)", "Flaws (m3)", "Uncut (m3)", "Lost in the yard (m3)",
]

pub fn spreadsheet(blocks: [Block]) -> Text {
  var sheet = csv.Writer.for_people(',', [:words, :words])
  sheet.write_row(headings)
  for block in blocks.sorted_by(block => block.purchase.bought_on) { sheet.write_row(row(block)) }

  // Excel only reads the file as UTF-8 if it starts with this mark.
  "\u{feff}{sheet.take_text()}"
}

fn row(block: Block) -> List<Text> {
  (bought, output) = (block.purchase, stock.output([block]))
  cells: List<Text> = [
    bought.mark, bought.quarry, "{bought.bought_on}", block.stage().label, "{bought.weight}",
    "{bought.price}", "{bought.freight}", "{output.good}", "{output.cracked}", "{output.takings}",
    "{cubic_metres(bought.size.volume())}",
  ]

  // The newest column is the last, so that a formula written for an older sheet still works.
  shares = block.tally().shares().sorted_by(share => share.fate == :lost)
  cells + shares.map(share => "{share.volume}")
}
