import ../rules/tally { Fate, Tally }
import ../words
import ./stone { Stone }

// A tally as a drawing, beside the sum that it stands for. A quarry's has no line for what
// the yard lost, since for the quarry that's still good slab.
pub view TallySheet(tally: Tally, whole: Str, is_quarry: Bool = false) {
  <div class="sheet">
    <Stone tally={tally}/>
    <dl class="sum tally">
      for share in tally.shares() if not is_quarry or share.fate != :lost {
        <div data-fate={share.fate} class.muted={tally.get(share.fate) == 0}>
          <dt><span class="swatch"></span>{share.fate.label}</dt>
          <dd>"{share.volume} m³"</dd>
          <dd>"{share.percent}%"</dd>
        </div>
      }
      <div class="total">
        <dt>{whole}</dt>
        <dd>{words.volume(tally.total())}</dd>
        <dd>"100.0%"</dd>
      </div>
    </dl>
  </div>
}

// The same as one thin bar, for a row or a card.
pub view TallyBar(tally: Tally) {
  shares = tally.shares().filter(share => share.percent > 0)

  <span
    class="bar"
    role="img"
    aria-label={shares.map(share => "{share.fate.label} {share.percent}%").join(", ")}
  >
    for share in shares {
      <span
        data-fate={share.fate}
        data-tip="{share.fate.label}: {share.percent}%"
        style.width="{share.percent}%"
      ></span>
    }
  </span>
}

pub view Legend() {
  <div class="row legend muted">
    for fate in Fate.all {
      <span data-fate={fate}><span class="swatch"></span>" {fate.label}"</span>
    }
  </div>
}
