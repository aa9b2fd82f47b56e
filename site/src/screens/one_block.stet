// One block: where its stone has gone, and its log.
import icons { Icon }
import locale
import router
import widgets/menus
import ../forms/entry_form { EntryDialog, Request }
import ../forms/purchase_form { PurchaseForm }
import ../parts/block_figures { BlockFigures }
import ../parts/block_log { BlockLog }
import ../parts/block_table { StageBadge }
import ../parts/stock_views { BlockStock }
import ../parts/tally_views { TallySheet }
import ../rules/block { Block }
import ../rules/entry { Lump, Work }
import ../rules/suggest
import ../sample
import ../state/book
import ../state/undo
import ../words
import ./layout { Layout }

view BlockScreen(id: Text) at "/blocks/{id}" in Layout {
  if book.find(id) is some(block) {
    <BlockSheet block={block}/>
  } else {
    <title>"Yield Book"</title>
    <div class="empty">
      <h1>"This block isn't in the book"</h1>
      <a href="/blocks">"See all the blocks"</a>
    </div>
  }
}

view BlockSheet(block: Block) {
  var request: Request? = none

  bought = block.purchase

  <title>"Block {bought.mark} · Yield Book"</title>
  <header>
    <hgroup>
      <h1>"Block {bought.mark} " <StageBadge stage={block.stage()}/></h1>
      <p>
        <a href="/quarry?name={bought.quarry}">{bought.quarry}</a>
        " · {words.size(bought.size)} · {words.tonnes(bought.weight)} · bought {locale.date(bought.bought_on)}"
      </p>
    </hgroup>
    <BlockMenu block={block}/>
  </header>
  if sample.is_sample(block) {
    <p class="muted">
      "A sample block's details can't be corrected, since it will be erased when you start your own book. Its log is free to try."
    </p>
  }
  <div class="card stack">
    <TallySheet tally={block.tally()} whole="Whole block"/>
    if block.stage() != :finished {
      <WorkButtons block={block} on.start={@request = :add(value)}/>
    }
  </div>
  <BlockFigures block={block}/>
  <div class="columns">
    <BlockLog block={block} on.correct={@request = :correct(value)}/>
    <BlockStock block={block} on.start={@request = :add(value)}/>
  </div>
  if @request is some(request) {
    <EntryDialog block={block} request={request} on.close={@request = none}/>
  }
}

view BlockMenu(block: Block) {
  var is_correcting = false

  fn delete() {
    undo.delete_block(block)
    router.replace("/blocks")
  }

  <menus.Menu>
    view label() { <Icon name={icons.ellipsis}/>"Change" }
    <menus.MenuItem disabled={sample.is_sample(block)} on.click={@is_correcting = true}>
      "Correct the details"
    </menus.MenuItem>
    <menus.MenuItem on.click={delete()}>"Delete the block"</menus.MenuItem>
  </menus.Menu>
  if @is_correcting {
    <PurchaseForm block={copy block} on.close={@is_correcting = false}/>
  }
}

view WorkButtons(block: Block, on.start: Work) {
  size = block.purchase.size

  <div class="row work">
    <button class="primary" on.click={on.start(suggest.sawing(block, book.yard_terms.standard))}>
      <Icon name={icons.layers}/>"Log sawing"
    </button>
    <button on.click={on.start(:set_aside(size))}>
      <Icon name={icons.brick_wall}/>"Set aside a piece"
    </button>
    <button on.click={on.start(:discarded(Lump { size, cause: :shape }))}>
      <Icon name={icons.shovel}/>"Throw out waste"
    </button>
    <button class="end" on.click={on.start(:finished(:shape))}>
      <Icon name={icons.check}/>"Finish the block"
    </button>
  </div>
}
