import ../forms/purchase_form { AddBlockButton }
import ../parts/block_table { BlockTable }
import ../parts/tally_views { Legend }
import ../state/book
import ./layout { Layout }

view Blocks() at "/blocks" in Layout {
  <title>"Blocks · Yield Book"</title>
  <header>
    <hgroup>
      <h1>"Blocks"</h1>
      <p>"Every block that the yard has bought, and what has become of it."</p>
    </hgroup>
    <AddBlockButton/>
  </header>
  <Legend/>
  <BlockTable blocks={book.blocks}/>
}
