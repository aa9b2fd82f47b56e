// A quarry's quality over time, and the scales that it's drawn on.
import time { Date }
import ./block { Block }
import ./lot { Lot }
import ./measures { Cut }
import ./quarry { Quarry }
import ./tally { Percent }

// The finished blocks that were bought on one day.
pub data Delivery { key day: Date, count: Int, quality: Percent }

pub fn deliveries(quarry: Quarry, standard: Cut) -> List<Delivery> {
  var by_day = Map<Date, List<Block>>()
  for block in quarry.blocks {
    if block.stage() == :finished {
      by_day.get_or_insert(block.purchase.bought_on, []).push(block)
    }
  }

  by_day.map((day, blocks) => Delivery {
    day,
    count: blocks.size,
    quality: Lot.of(blocks, standard).grain.quality(),
  })
}

// Time runs from the start of the first month to the end of the last, and quality from `floor`
// to 100.
pub data Scales { start: Date, days: Int, months: Int, floor: Int }

pub fn Scales.around(shown: [Delivery]) -> Scales? {
  start = (try shown.min_by(delivery => delivery.day)).day.with_day(1)
  last = (try shown.max_by(delivery => delivery.day)).day
  worst = (try shown.min_by(delivery => delivery.quality.units)).quality
  months = start.months_until(last) + 1
  Scales {
    start,
    days: time.days_between(start, last.with_day(1)) + time.days_in_month(last.year, last.month),
    months,
    floor: min(worst.units / 200 * 20, 60),
  }
}

fn Scales.month(self, index: Int) -> Date {
  @start.plus_months(index) else panic("it's before the end")
}

// These two are percentages of the chart's size, from its top left.
pub fn Scales.across(self, day: Date) -> F64 {
  100.0 * F64(time.days_between(@start, day)) / F64(@days)
}

pub fn Scales.down(self, quality: Percent) -> F64 { 100.0 * F64(100 - quality) / F64(100 - @floor) }

// Up to five, which is as many as fit on a phone.
pub fn Scales.month_marks(self) -> List<Date> {
  step = @months.ceil_div(5)
  List.filled_by(@months.ceil_div(step), i => @month(i * step))
}

pub fn Scales.quality_marks(self) -> List<Int> {
  List.filled_by((100 - @floor) / 20 + 1, i => 100 - i * 20)
}
