import icons { Icon }
import router
import widgets/dialog
import widgets/toasts
import widgets/tooltips
import ../book

pub view Layout(children: view()) {
  live section = router.segments().first() else ""

  <div class="shell">
    <header>
      <a class="brand" href="/"><img src="/icon.svg" alt="" width="28" height="28"/>"Yield Book"</a>
      <nav>
        <a href="/blocks" aria-current={if @section == "blocks" { "page" }}>
          <Icon name={icons.box}/>"Blocks"
        </a>
      </nav>
    </header>
    <main class="flow">
      if book.has_sample { <SampleNotice/> }
      if book.is_loading {
        <p class="muted" aria-busy="true">"Opening the book…"</p>
      } else {
        children()
      }
    </main>
  </div>
  <dialog.ConfirmDialog/>
  <toasts.ToastList/>
  <tooltips.Tooltips/>
}

view SampleNotice() {
  <aside class="sample">
    <p><strong>"This is a sample yard."</strong>" Its figures are made up, so try anything."</p>
    <button
      class="small"
      on.click={
        book.clear_sample()
        router.push("/blocks")
      }
    >
      "Start my own book"
    </button>
  </aside>
}
