import icons { Icon }
import ../rules/assessment { Assessment }
import ../rules/quarry { Quarry }
import ../rules/tally { Fate, Percent }
import ../state/book
import ../words
import ./quarry_name { QuarryName }
import ./tally_views { TallyBar }

// A smaller change in quality than this is just the luck of the blocks.
const least_real_change: Percent = 3

pub view QuarryCard(quarry: Quarry, is_most_wasteful: Bool) {
  <article class="card stack">
    <h3><a href="/quarry?name={quarry.name}"><QuarryName name={quarry.name}/></a></h3>
    if quarry.assessment is some(found) {
      <Findings name={quarry.name} found={found} is_most_wasteful={is_most_wasteful}/>
    } else {
      <p class="muted">
        "It has {quarry.blocks.size.with_noun("block", "blocks")} in the yard, and will be judged once one is finished."
      </p>
    }
  </article>
}

view Findings(name: Str, found: Assessment, is_most_wasteful: Bool) {
  standard = book.yard_terms.standard
  tally = found.lot.grain.resawn(standard)

  <p class="cost">
    <strong>{words.slab_cost(found.cost, standard)}</strong>
    if found.cost is some(cost) {
      <span class="muted">" a slab · {words.square_foot_cost(cost)} a sq ft"</span>
    }
  </p>
  <TallyBar tally={tally}/>
  <dl class="fates">
    for fate in Fate.all if fate is not :lost | :uncut {
      <div data-fate={fate}>
        <dt><span class="swatch"></span>{fate.label}</dt><dd>"{tally.percent(fate)}%"</dd>
      </div>
    }
  </dl>
  <p class="quality"><span>"{found.quality}% sound"</span><Trend change={found.change}/></p>
  <p class="waste">
    "{words.waste(found.waste)} "
    if is_most_wasteful { <span class="badge warning">"Most wasteful"</span> }
  </p>
  <a href="/next-load?from={name}" class="ceiling" class.is-over={found.is_overpriced()}>
    <strong>{words.ceiling(found.ceiling)}</strong>
    <small>"You've been paying {words.rupees(found.price_paid)}"</small>
  </a>
}

pub view Trend(change: Percent?) {
  points = change else return

  if points >= least_real_change {
    <span class="badge success"><Icon name={icons.trending_up}/>"Up {points} points"</span>
  } else if -points >= least_real_change {
    <span class="badge danger"><Icon name={icons.trending_down}/>"Down {-points} points"</span>
  } else {
    <span class="badge">"Steady"</span>
  }
}
