import time { Date }

type Near = Int where 20_000 <= it <= 20_030

test "a weight adds up each day's percent" (percents: Map<Near, Percent>, start: Near, end: Near) {
  curve = percents
    .map((day, percent) => Step { from: Date.from_day_number(day), percent })
    .sorted_by(step => step.from)
  var percent = 100, total = 0
  for day in 20_000..end {
    percent = percents.get(day) else percent
    if day >= start { total += percent }
  }

  expect weight(curve, start, end) == total
}
