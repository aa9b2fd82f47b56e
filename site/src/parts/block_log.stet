import locale
import ../rules/block { Block }
import ../story

pub view BlockLog(block: Block) {
  <section class="wide">
    <h2>"Log"</h2>
    if block.entries.is_empty() {
      <p class="empty">"Nothing has been cut from this block yet."</p>
    }
    <ol class="list log">
      for entry in block.entries.sorted_by(entry => entry.day) {
        line = story.line(block, entry.work)
        <li>
          <time class="muted">{locale.date(entry.day)}</time>
          <div><span>{line.title}</span><small>{line.detail}</small></div>
        </li>
      }
    </ol>
  </section>
}
