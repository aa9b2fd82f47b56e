// Everything that's waiting to be sold, from all the blocks.
import fields
import locale
import time { Date }
import extra/data_table { DataTable }
import ../forms/entry_form { EntryDialog }
import ../parts/stock_views { StockButtons }
import ../rules/block { Block }
import ../rules/entry { Work }
import ../rules/stock { Item }
import ../state/book
import ../story
import ../words
import ./layout { Layout }

data Row {
  block_id: Text,
  item_id: Int,
  goods: Text,
  size: Text,
  kind: Text,
  quarry: Text,
  mark: Text,
  cut_on: Date,
}

Row is fields.Fields

fn Row.of(block: Block, item: Item) -> Row {
  line = story.goods(item.goods)
  (kind, cut_on) = match item.goods {
    :slabs(batch) => ("Slabs", batch.day)
    :piece(piece) => ("Pieces", piece.day)
  }

  Row {
    block_id: block.id,
    item_id: item.id,
    goods: line.title,
    size: line.detail,
    kind,
    quarry: block.purchase.quarry,
    mark: block.purchase.mark,
    cut_on,
  }
}

view YardStock() at "/stock" in Layout {
  var started: (Text, Work)? = none
  live output = stock.output(book.blocks)
  live rows = book.blocks.flat_map(block => stock.items(block).map(item => Row.of(block, item)))
  live columns = [
    data_table.column("goods", "Goods", sortable: false),
    data_table.column("size", "Size"),
    data_table.column("kind", "Kind", filter: true, hidden: true),
    data_table.column("quarry", "Quarry", filter: true),
    data_table.column("mark", "Block"),
    data_table.column("cut_on", "Cut on"),
    data_table.actions_column("Actions", width: 230),
  ]
  live table =
    data_table.table(@rows, row => "{row.block_id}/{row.item_id}", @columns, default_sort: "cut_on")

  <title>"Stock · Yield Book"</title>
  <header>
    <hgroup>
      <h1>"Stock"</h1>
      <p>
        "{@output.unsold.with_noun("slab", "slabs")} to sell, covering {words.area(@output.unsold_area)}. Sales so far come to {words.rupees(@output.takings)}."
      </p>
    </hgroup>
  </header>
  <DataTable table={@table} label="Stock" empty="Slabs and pieces wait here until they're sold.">
    view cell(row, field) {
      block = book.find(row.block_id) else return
      match field {
        "mark" => <a href="/blocks/{block.id}">{row.mark}</a>
        "cut_on" => "{locale.date(row.cut_on)}"
        "actions" => for item in stock.items(block) if item.id == row.item_id {
          <StockButtons
            item={item}
            name="{row.goods} from {row.mark}"
            on.start={@started = (block.id, value)}
          />
        }
        else => "{@table.cell_text(row, field)}"
      }
    }
  </DataTable>
  if @started is some((id, work)) and book.find(id) is some(block) {
    <EntryDialog block={block} request={:add(work)} on.close={@started = none}/>
  }
}
