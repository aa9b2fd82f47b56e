import icons { Icon }
import locale
import widgets/toasts
import ../rules/block { Block }
import ../state/undo
import ../story

pub view BlockLog(block: Block, on.correct: Int) {
  fn strike(id: Int) {
    undo.strike_entry(block, id) catch conflict {
      toasts.show(story.explain(block, :strike(id), conflict), kind: :error, duration: 10s)
    }
  }

  <section>
    <h2>"Log"</h2>
    if block.entries.is_empty() {
      <p class="empty">"Nothing has been cut from this block yet."</p>
    }
    <ol class="list log" tabindex="-1">
      for entry in block.entries.sorted_by(entry => entry.day) {
        line = story.line(block, entry.work)
        <li>
          <time class="muted">{locale.date(entry.day)}</time>
          <div><span>{line.title}</span><small>{line.detail}</small></div>
          <button
            class="ghost icon"
            aria-label="Correct: {line.title}"
            data-tip="Correct"
            on.click={on.correct(entry.id)}
          >
            <Icon name={icons.pencil}/>
          </button>
          if entry.work is :finished(_) {
            <button
              class="ghost icon"
              aria-label="Reopen the block"
              data-tip="Reopen the block"
              on.click={strike(entry.id)}
            >
              <Icon name={icons.undo_2}/>
            </button>
          } else {
            <button
              class="ghost icon"
              aria-label="Remove: {line.title}"
              data-tip="Remove"
              on.click={strike(entry.id)}
            >
              <Icon name={icons.trash_2}/>
            </button>
          }
        </li>
      }
    </ol>
  </section>
}
