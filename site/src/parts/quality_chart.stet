// Each quarry's quality over time. Only the lines are SVG, so that the words keep their size on a
// phone.
import locale
import ../rules/history { Delivery, Scales }
import ../rules/quarry { Quarry }
import ../rules/tally { Percent }
import ../state/book
import ./quarry_name { QuarryName, color_of }

data Series { key name: Text, deliveries: List<Delivery> }

pub view QualityChart(quarries: List<Quarry>) {
  live lines = quarries
    .map(quarry => Series {
      name: quarry.name,
      deliveries: history.deliveries(quarry, book.yard_terms.standard),
    })
    .filter(series => not series.deliveries.is_empty())

  scales = Scales.around(@lines.flat_map(series => series.deliveries)) else return

  <section>
    <hgroup>
      <h2>"Quality over time"</h2>
      <p>
        "The share of each delivery that was sound stone, which gave good slabs, with their cuts, or remains as pieces."
      </p>
    </hgroup>
    <figure class="card">
      <div class="plot">
        <Axes scales={scales}/>
        for series in @lines { <Line series={series} scales={scales}/> }
      </div>
      if @lines.size > 1 {
        <figcaption class="row">
          for series in @lines { <QuarryName name={series.name}/> }
        </figcaption>
      }
    </figure>
    // The points' tooltips need a pointer, and there are too many for each to be a tab stop.
    <details>
      <summary>"The chart's figures"</summary>
      <ul>
        for series in @lines {
          for delivery in series.deliveries { <li>{describe(series.name, delivery)}</li> }
        }
      </ul>
    </details>
  </section>
}

fn describe(name: Str, delivery: Delivery) -> Text {
  "{name}, {locale.date(delivery.day)}: {delivery.quality}% sound, from {delivery.count.with_noun("block", "blocks")}"
}

view Axes(scales: Scales) {
  for quality in scales.quality_marks() {
    <div class="level" style.top="{scales.down(Percent(quality))}%"><span>"{quality}%"</span></div>
  }
  for day in scales.month_marks() key day {
    <span class="month" style.left="{scales.across(day)}%">
      "{locale.month_name(day.month, short: true)} {day.year}"
    </span>
  }
}

view Line(series: Series, scales: Scales) {
  points = series.deliveries.map(
    it => "{scales.across(it.day).to_fixed(1)},{scales.down(it.quality).to_fixed(1)}"
  )

  <div data-color={color_of(series.name)}>
    <svg viewBox="0 0 100 100" preserveAspectRatio="none" aria-hidden="true">
      <polyline points={points.join(" ")}/>
    </svg>
    for delivery in series.deliveries {
      label = describe(series.name, delivery)
      <span
        class="dot"
        role="img"
        aria-label={label}
        data-tip={label}
        style.left="{scales.across(delivery.day)}%"
        style.top="{scales.down(delivery.quality)}%"
      ></span>
    }
  </div>
}
