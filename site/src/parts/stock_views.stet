import ../rules/block { Block }
import ../rules/entry { PieceSale, Scrapping, Work }
import ../rules/stock { Item }
import ../rules/suggest
import ../state/book
import ../story
import ../words

pub view BlockStock(block: Block, on.start: Work) {
  items = stock.items(block)

  <section>
    <h2>"In the yard"</h2>
    if items.is_empty() {
      <p class="empty">"No slabs or pieces from this block are in stock."</p>
    }
    <ul class="list stock" tabindex="-1">
      for item in items {
        line = story.goods(item.goods)
        <li>
          <div><span>{line.title}</span><small>{line.detail}</small></div>
          <StockButtons item={item} name="{line.title}, {line.detail}" on.start={on.start(value)}/>
        </li>
      }
    </ul>
    <SpoiledSlabs block={block} on.start={on.start(value)}/>
  </section>
}

view SpoiledSlabs(block: Block, on.start: Work) {
  piles = stock.spoiled(block)

  if piles.is_empty() { return }
  <h3>"Can still be cut down"</h3>
  <ul class="list spoiled" tabindex="-1">
    for one in piles key (one.id, one.pile) {
      (slabs, size) = (story.slabs(one.pile, one.batch.count(one.pile)), words.slab(one.batch.cut))
      <li>
        <div><span>{slabs}</span><small>{size}</small></div>
        <CutDownButton
          name="{slabs}, {size}"
          on.click={on.start(suggest.cutting(one.id, one.batch, one.pile))}
        />
      </li>
    }
  </ul>
}

view CutDownButton(name: Str, on.click) {
  <button class="small" aria-label="Cut down {name}" on.click={on.click()}>"Cut down"</button>
}

// `name` tells a screen reader which row's buttons these are.
pub view StockButtons(item: Item, name: Str, on.start: Work) {
  <span class="buttons">
    match item.goods {
      :slabs(batch) => {
        <button
          class="small"
          aria-label="Slabs broke: {name}"
          on.click={on.start(suggest.breakage(item.id))}
        >
          "Broke"
        </button>
        <CutDownButton name={name} on.click={on.start(suggest.cutting(item.id, batch, :good))}/>
        <button
          class="small primary"
          aria-label="Sell {name}"
          on.click={on.start(suggest.slab_sale(item.id, batch))}
        >
          "Sell"
        </button>
      }
      :piece(piece) => {
        <button
          class="small"
          aria-label="Scrap {name}"
          on.click={on.start(:piece_scrapped(Scrapping { piece: item.id, cause: :shape }))}
        >
          "Scrap"
        </button>
        <button
          class="small"
          aria-label="Saw {name}"
          on.click={on.start(suggest.sawing_of_piece(item.id, piece, book.yard_terms.standard))}
        >
          "Saw"
        </button>
        <button
          class="small primary"
          aria-label="Sell {name}"
          on.click={on.start(:piece_sold(PieceSale { piece: item.id, amount: 0 }))}
        >
          "Sell"
        </button>
      }
    }
  </span>
}
