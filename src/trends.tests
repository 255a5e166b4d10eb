import keys
import tasks
import server/scenarios { wait }
import ./scenes { admin, date, record, with_a_and_b, with_server }

with scenarios
with Keys, keys.KeyChecks = scenes.test_keys()
with slots.Slots = slots.SlotTable.new()  // The server shares these, so a test can take its turns.

const path: Str = "/styles/1/trend"

// The weeks before these have no sales, and no usual sales.
fn expect_last_weeks(last: [(Int, Str)]) {
  weeks = List.filled_by(26, week => {
    (net_sold, percent) = last.get(week + last.size - 26) else (0, "null")
    "\{\"from\":\"{date(7 * week - 182)}\",\"net_sold\":{net_sold},\"percent\":{percent}}"
  })

  expect admin().get(path).json_at("weeks") == "[{weeks.join(",")}]"
}

test "a trend compares each week's sales with its usual ones, whatever the forecast" {
  with_a_and_b(() => {
    if each(false, true) { scenes.set_curve([(-29, 200), (-19, 0), (-3, 50)], 40) }
    expect_last_weeks([(0, "0"), (0, "0"), (12, "483"), (0, "0"), (0, "0")])
    record(2, "return", "blue S 1", date(-1))
    expect_last_weeks([(0, "0"), (0, "0"), (12, "483"), (0, "0"), (-1, "0")])
  })
}

test "sales outside the weeks count only toward the usual rate, and a sold-out week is null" {
  with_server(() => {
    scenes.three_stores([])
    expect_last_weeks([])
    for (day, count) in [(-183, 20), (-182, 1), (-1, 8), (0, 3)] {
      for kind in ["delivery", "sale"] { record(1, kind, "blue S {count}", date(day)) }
    }

    // That's 8 a day, so the first week is at 12.5%.
    var weeks: List<(Int, Str)> = List.filled(26, (0, "null"))
    weeks[0] = (1, "13")
    weeks[25] = (8, "100")
    expect_last_weeks(weeks)
  })
}

test "a trend is for merchandisers, and for a style that exists" {
  with_server(() => {
    expect admin().get(path).status() == 404
    scenes.three_stores([])
    expect scenes.hire("ann", 1).get(path).status() == 403
  })
}

test "trends take turns, and tills and looks at stock don't wait for them" {
  with_server(() => {
    scenes.three_stores([])
    _ = tasks.map_index(max_trends_at_once + 1, at => {
      if at < max_trends_at_once {
        _ = slots.run_when_free("trends", () => max_trends_at_once, 1s, () => wait(2m))
      } else {
        wait(1s)
        began = Clock.now()
        record(1, "delivery", "blue S 1")
        expect admin().get("/stores/1/styles/1").status() == 200 and Clock.now() - began < 1s
        expect admin().get(path).text_at("code") == "busy" and 25s <= Clock.now() - began < 26s
      }
    })

    expect admin().get(path).status() == 200
  })
}

// Store A alone has a new style. It took delivery and sold some that day, and sold more yesterday.
fn last_percent(delivered: Int, days_ago: Int, sold_then: Int, sold_yesterday: Int) -> Int {
  body = scenes.shirt_body.replace("Oxford", "{delivered} {days_ago} {sold_then} {sold_yesterday}")
  id = admin().post("/styles", body).int_at("id")
  for (kind, count, day) in [
    ("delivery", delivered, -days_ago),
    ("sale", sold_then, -days_ago),
    ("sale", sold_yesterday, -1),
  ] {
    record(1, kind, "blue S {count}", date(day), style_id: id)
  }

  admin().get("/styles/{id}/trend").int_at("weeks.25.percent")
}

test "a week at exactly a half is rounded up" {
  with_server(() => {
    _ = scenes.open_store("A")
    expect [last_percent(20, 9, 9, 7), last_percent(20, 9, 7, 7), last_percent(60, 24, 2, 14)]
      == [63, 71, 313]
  })
}

// With one store the pace is 1, and the usual rate is all its sales over all its days.
test "every half is rounded up, and the figures just short of one are rounded down" {
  set_time_limit(5m)
  with_server(() => {
    _ = scenes.open_store("A")
    var halves = 0, near_misses = 0
    for (days, sold) in [(10, 16), (18, 16), (25, 16), (35, 40), (49, 56), (77, 88), (29, 997)] {
      for last in 1..sold {
        (above, below) = (100 * last * days, 7 * sold)
        short = below - 2 * (above % below)  // of a half, in units of 1 / (2 * below)

        // Within a thousandth of a half, either answer would do.
        if short < 0 or short * 200 > below or 0 < short * 500 <= below { continue }
        if short == 0 { halves += 1 } else { near_misses += 1 }
        expect last_percent(sold + 1, days - 1, sold - last, last)
          == (2 * above + below) / (2 * below)
      }
    }

    expect halves == 95 and near_misses == 2
  })
}
