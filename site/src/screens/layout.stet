import icons { Icon }
import router
import widgets/toasts
import widgets/tooltips
import ../state/book
import ../state/restore { RestoreUnderWay }
import ../state/sample_yard

pub view Layout(children: view()) {
  <div class="shell">
    <header>
      <a class="brand" href="/"><img src="/icon.svg" alt="" width="28" height="28"/>"Yield Book"</a>
      <nav>
        <NavLink to="/" sections={["", "quarry"]}><Icon name={icons.mountain}/>"Quarries"</NavLink>
        <NavLink to="/blocks" sections={["blocks"]}><Icon name={icons.box}/>"Blocks"</NavLink>
        <NavLink to="/stock" sections={["stock"]}><Icon name={icons.layers}/>"Stock"</NavLink>
        <NavLink to="/next-load" sections={["next-load"]}>
          <Icon name={icons.truck}/>"Next load"
        </NavLink>
        <NavLink to="/settings" sections={["settings"]}>
          <Icon name={icons.settings_2}/>"Settings"
        </NavLink>
      </nav>
    </header>
    <main class="flow">
      <StorageWarnings/>
      if sample_yard.is_shown { <SampleNotice/> }
      if book.is_loading {
        <p class="muted" aria-busy="true">"Opening the book…"</p>
      } else {
        children()
      }
    </main>
  </div>
  <RestoreUnderWay/>
  <toasts.ToastList/>
  <tooltips.Tooltips/>
}

// It's marked as current while the address starts with one of `sections`.
view NavLink(to: Href, sections: [Str], children: view()) {
  is_current = sections.has(router.segments().first() else "")

  <a href={to} aria-current={if is_current { "page" }}>
    children()
  </a>
}

view SampleNotice() {
  <aside class="sample">
    <p>
      <strong>"This is a sample yard."</strong>
      " Its figures are made up, so try anything. Any settings that you save will stay when the sample goes."
    </p>
    <button
      class="small"
      on.click={
        sample_yard.clear()
        router.push("/")
      }
    >
      "Start my own book"
    </button>
  </aside>
}

view StorageWarnings() {
  if book.cannot_save {
    <p class="alert danger" role="alert">
      "This browser couldn't save your changes. Download a backup from Settings before you close the page."
    </p>
  }
  if book.has_unreadable_terms {
    <p class="alert warning" role="alert">
      "Your settings couldn't be read, so the prices use guesses. Save your own in Settings, or restore a backup."
    </p>
  }
  if book.unreadable_count > 0 {
    <p class="alert warning" role="alert">
      "The figures leave out {book.unreadable_count.with_noun("saved block", "saved blocks")} that couldn't be read. So will any new backup, but restoring an older one may mend that."
    </p>
  }
}
