import fields
import locale
import time { Date }
import extra/data_table { DataTable }
import ../rules/block { Block, Stage }
import ../rules/lot { Outturn }
import ../rules/measures { Rupees, Tonnes }
import ../rules/tally { Percent }
import ../rules/terms { Terms }
import ../state/book
import ../words
import ./tally_views { TallyBar }

data Row {
  id: Text,
  mark: Text,
  quarry: Text,
  bought_on: Date,
  weight: Tonnes,
  price: Rupees,
  stage: Text,
  quality: Percent? = none,
  cost: Int? = none,  // In paise for a square foot. One block's always fits.

  // The table is sorted by `cost`, and searched by what's shown, with or without its commas.
  slab_cost: Text = "",
  slab_cost_digits: Text = "",
}

Row is fields.Fields

fn Row.of(block: Block, yard: Terms) -> Row {
  bought = block.purchase
  var row = Row {
    id: block.id,
    mark: bought.mark,
    quarry: bought.quarry,
    bought_on: bought.bought_on,
    weight: bought.weight,
    price: bought.price,
    stage: block.stage().label,
  }

  if Outturn.of(block, yard) is some(outturn) {
    row.quality = outturn.quality
    row.cost = outturn.cost.map(paise => Int(paise))
    row.slab_cost = words.slab_cost(row.cost, yard.standard)
    row.slab_cost_digits = row.slab_cost.replace(",", "").replace("₹", "")
  }

  row
}

pub view BlockTable(blocks: List<Block>) {
  live rows = blocks.map(block => Row.of(block, book.yard_terms))
  live columns = [
    data_table.column("mark", "Block"),
    data_table.column("quarry", "Quarry", filter: true),
    data_table.column("bought_on", "Bought"),
    data_table.column("weight", "Weight"),
    data_table.column("price", "Price a tonne"),
    data_table.column("stage", "Stage", filter: true),
    data_table.column("tally", "Where the stone went", has_data: false),
    data_table.column("quality", "Sound"),
    data_table.column("cost", "Cost a slab", searchable: false, also_shows: [
      "slab_cost", "slab_cost_digits",
    ]),
  ]
  live table = data_table.table(@rows, row => row.id, @columns, default_sort: "-bought_on")

  <DataTable
    table={@table}
    label="Blocks"
    empty="No blocks yet. Add one as it comes off the truck."
  >
    view cell(row, field) {
      block = book.find(row.id) else return
      match field {
        "mark" => <a class="row-link" href="/blocks/{row.id}">{row.mark}</a>
        "quality" => if row.quality is some(quality) { "{quality}%" }
        "cost" => "{row.slab_cost}"
        "stage" => <StageBadge stage={block.stage()}/>
        "tally" => <TallyBar tally={block.tally()}/>
        "bought_on" => "{locale.date(row.bought_on)}"
        "weight" => "{words.tonnes(row.weight)}"
        "price" => "{words.rupees(row.price)}"
        else => "{@table.cell_text(row, field)}"
      }
    }
  </DataTable>
}

pub view StageBadge(stage: Stage) {
  <span class="badge" class.warning={stage == :sawing} class.success={stage == :finished}>
    {stage.label}
  </span>
}
