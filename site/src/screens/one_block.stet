// One block: where its stone has gone, and its log.
import locale
import ../book
import ../parts/block_log { BlockLog }
import ../parts/block_table { StageBadge }
import ../parts/tally_views { TallySheet }
import ../rules/block { Block }
import ../words
import ./layout { Layout }

view BlockScreen(id: Text) at "/blocks/{id}" in Layout {
  if book.find(id) is some(block) {
    <BlockSheet block={block}/>
  } else {
    <title>"Yield Book"</title>
    <div class="empty">
      <h1>"This block isn't in the book"</h1>
      <a href="/blocks">"See all the blocks"</a>
    </div>
  }
}

view BlockSheet(block: Block) {
  bought = block.purchase

  <title>"Block {bought.mark} · Yield Book"</title>
  <header>
    <hgroup>
      <h1>"Block {bought.mark} " <StageBadge stage={block.stage()}/></h1>
      <p>
        {bought.quarry}
        " · {words.size(bought.size)} · {words.tonnes(bought.weight)} · bought {locale.date(bought.bought_on)}"
      </p>
    </hgroup>
  </header>
  <div class="card stack">
    <TallySheet tally={block.tally()} whole="Whole block"/>
  </div>
  <div class="columns">
    <BlockLog block={block}/>
  </div>
}
