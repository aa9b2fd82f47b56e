// A stone yard's log, which follows each block through sawing and sale.
import calls { CallError }
import site
import ./screens/blocks
import ./screens/layout { Layout }
import ./screens/next_load
import ./screens/one_block
import ./screens/one_quarry
import ./screens/quarries
import ./screens/settings
import ./screens/yard_stock

const config = site.Config { language: "en-IN" }

view NotFound(error: CallError) at else in Layout {
  <title>"Yield Book"</title>
  <div class="empty">
    <h1>{error.message}</h1>
    <a href="/">"Go to the first page"</a>
  </div>
}
