import keys
import tasks
import server/scenarios
import ./raw_sql { Move, moving, outcome_of, tables_changed_by }
import ./scenes {
  add_linen_shirt, add_shirt, admin, describe_proposal, forecast_body, hire, open_store, planned,
  record, send_movements, set_curve, with_a_and_b, with_server,
}

with scenarios
with Keys, keys.KeyChecks = scenes.test_keys()

const path: Str = "/styles/1/forecast"

fn daily_steps(count: Size) -> List<(Int, Int)> { List.filled_by(count, day => (day, 50)) }

test "a style starts with 7 days and no curve, and each forecast replaces its last" {
  with_server(() => {
    add_shirt()
    add_linen_shirt()
    expect admin().get(path).body == `{"enough_days":7,"curve":[]}`
    for body in [
      forecast_body(daily_steps(60), 365),
      `{"enough_days":1,"curve":[{"from":"2000-01-01","percent":0},{"from":"9999-12-31","percent":1000}]}`,
      `{"enough_days":120,"curve":[]}`,
    ] {
      expect admin().post(path, body).status() == 204 and admin().get(path).body == body
    }

    expect admin().get("/styles/2/forecast").body == `{"enough_days":7,"curve":[]}`
  })
}

test "a forecast that's malformed is refused, and changes nothing" {
  with_server(() => {
    add_shirt()
    set_curve([(1, 50)], 40)
    for body in [
      forecast_body([], 0),
      forecast_body([], 366),
      `{"enough_days":7.5,"curve":[]}`,
      `{"enough_days":7}`,
      `{"enough_days":7,"curve":null}`,
      `{"curve":[]}`,
      forecast_body([(1, -1)]),
      forecast_body([(1, 1001)]),
      `{"enough_days":7,"curve":[{"from":"2027-03-01","percent":50.5}]}`,
      `{"enough_days":7,"curve":[{"from":"2027-03-01"}]}`,
      forecast_body([(1, 50), (1, 60)]),
      forecast_body([(1, 50), (3, 60), (2, 70)]),
      `{"enough_days":7,"curve":[{"from":"1999-12-31","percent":50}]}`,
      forecast_body(daily_steps(61)),
    ] {
      expect admin().post(path, body).status() == 400
      expect admin().get(path).body == forecast_body([(1, 50)], 40)
    }
  })
}

test "forecasts are for merchandisers, and for styles that exist" {
  with_server(() => {
    body = forecast_body([])
    expect admin().get(path).status() == 404 and admin().post(path, body).status() == 404
    add_shirt()
    ann = hire("ann", open_store("Leeds"))
    expect ann.get(path).status() == 403 and ann.post(path, body).status() == 403
  })
}

test "two forecasts and a delivery at once all succeed, and one forecast is left whole" {
  with_server(() => {
    add_shirt()
    _ = open_store("Leeds")
    bodies = [forecast_body([(1, 50)], 10), forecast_body([(2, 60), (3, 70)], 20)]
    statuses = simulate(only: [], () => tasks.map_index(3, at => {
      if at < 2 { return admin().post(path, bodies[at]).status() }
      send_movements(admin(), 1, "delivery", "blue S 1").status()
    }))

    expect statuses == [204, 204, 204] and bodies.has(admin().get(path).body)
  })
}

test "setting a forecast changes no other table" {
  with_server(() => {
    scenes.propose_clearing_b()
    expect tables_changed_by(() => scenes.set_curve([(-25, 0)])).keys() == ["forecast"]
  })
}

// ## Following a forecast
// A store's weekly demand for small and for large.
fn weekly(store_id: Int) -> List<Text> {
  look = admin().get("/stores/{store_id}/styles/1")
  [0, 1].map(item => look.json_at("items.{item}.weekly_demand"))
}

fn small_at_a() -> Text {
  days = admin().get("/stores/1/styles/1").int_at("items.0.days_available")
  "{days} days, {weekly(1)[0]} a week"
}

// How a transfer of some of B's 8 small to A is described.
fn small_to_a(purpose: Str, count: Int, cents: Str) -> List<Text> {
  ["{purpose}: blue S {count} from B to A, for {cents}"]
}

const fading: [(Int, Int)] = [(-29, 200), (-19, 50)]

test "days at 100 change nothing" {
  with_a_and_b(() => {
    set_curve(if each(false, true) { [(-25, 100)] } else { [] })
    expect small_at_a() == "10 days, 7 a week"
      and planned() == small_to_a("clear_style", 8, "24000 less 1200")
  })
}

// So a plan under a curve may send fewer than the 8 that would clear B, too.
test "with no curve, a plan doesn't pay to ship a piece that wouldn't sell" {
  with_a_and_b(() => {
    _ = admin().patch("/styles/1", `{"season_ends":"2027-03-10"}`)
    expect planned() == small_to_a("complete_core_sizes", 7, "21000 less 1150")
  })
}

test "stored days are weighed by the curve, and sold-out days don't count at any percent" {
  with_a_and_b(() => {
    set_curve(if each(false, true) { [(-29, 200), (-19, 1000), (1, 50)] } else { fading })
    expect small_at_a() == "10 days, 1.75 a week" and weekly(2)[1] == "0.35"
    expect planned() == small_to_a("complete_core_sizes", 7, "21000 less 1150")
    expect hire("ann", 1).get("/stores/1/styles/1").json_at("items.0.weekly_demand") == "1.75"
  })
}

test "a parcel misses the demand of its days in transit" {
  with_a_and_b(() => {
    set_curve([(1, 300), (4, 0)])
    expect weekly(1)[0] == "9"
      and planned() == small_to_a("complete_core_sizes", 3, "9000 less 950")
    set_curve([(1, 300), (3, 0)])
    expect weekly(1)[0] == "6" and planned() == []
  })
}

test "a plan stops at the season's last day, and weekly demand doesn't" {
  with_a_and_b(() => {
    set_curve([(1, 0), (4, 200), (5, 1000)])
    _ = admin().patch("/styles/1", `{"season_ends":"2027-03-05"}`)
    expect weekly(1)[0] == "32"
      and planned() == small_to_a("complete_core_sizes", 2, "6000 less 900")
    _ = admin().patch("/styles/1", `{"season_ends":"2027-02-01"}`)
    expect weekly(1)[0] == "32" and planned() == []
    _ = admin().patch("/styles/1", `{"season_ends":"9999-12-31"}`)
    expect weekly(1)[0] == "32" and planned() == small_to_a("clear_style", 8, "24000 less 1200")
  })
}

test "a size that's short of enough ordinary days has the rest filled in" {
  with_a_and_b(() => {
    set_curve([], 40)
    expect weekly(1) == ["4.64", "0.19"] and weekly(2) == ["0.15", "0.44"]
    expect planned() == small_to_a("clear_style", 8, "22125 less 1200")
    set_curve([(-29, 50), (-19, 100)])
    expect weekly(1)[0] == "11.69"
    set_curve([(-29, 0), (1, 100)])
    expect weekly(1)[0] == "10" and weekly(3) == ["0", "0"]
  })
}

test "it doesn't matter whether a movement or the forecast came first" {
  is_set_first = each(false, true)
  with_a_and_b(() => {
    if is_set_first { set_curve(fading) }
    record(1, "delivery", "blue S 1", scenes.date(-25))
    if not is_set_first { set_curve(fading) }
    expect small_at_a() == "30 days, 1.17 a week"
    record(1, "write_off", "blue S 1", scenes.date(-25))
    expect small_at_a() == "10 days, 1.75 a week"
    set_curve([])
    expect small_at_a() == "10 days, 7 a week"
  })
}

test "a forecast leaves a proposal alone, and approval goes by the latest" {
  (curve, margin) = each(([(-29, 200), (-19, 50)], 21_000), ([(1, 300), (4, 0)], 9000))
  with_server(() => {
    scenes.propose_clearing_b()
    set_curve([(1, 0)])
    expect admin().get("/proposals/1").text_at("status") == "proposed"
    expect describe_proposal(1) == small_to_a("clear_style", 8, "24000 less 1200")
    refusal = scenes.approve_as(admin(), 1)
    expect refusal.status() == 409 and refusal.text_at("code") == "does_not_pay"
    expect scenes.shelf(2) == "blue S 8"
    set_curve(curve)
    expect scenes.approve_as(admin(), 1).status() == 204
    expect describe_proposal(1) == small_to_a("clear_style", 8, "{margin} less 1200")
  })
}

test "a curve works with no stock at all, and with history from the earliest day" {
  with_server(() => {
    scenes.three_stores([])
    _ = admin().post(path, `{"enough_days":1,"curve":[{"from":"2000-01-02","percent":300}]}`)
    expect small_at_a() == "0 days, 0 a week" and planned() == []
    record(1, "delivery", "blue S 4", "2000-01-01")
    record(1, "sale", "blue S 4", "2000-01-02")
    expect small_at_a() == "2 days, 21 a week"
  })
}

test "a day that a server with a faster clock recorded counts, as it does with no curve" {
  with_a_and_b(() => {
    expect outcome_of([
      moving(Move { store_id: 1, kind: "delivery", change: 1, day: scenes.date(1) }),
      "update stock set days_available = 11, last_day = current_date + 1 where store_id = 1 and size = 'S'",
    ]) == "saved"
    expect small_at_a() == "11 days, 6.36 a week"
    set_curve([(-25, 100)])
    expect small_at_a() == "11 days, 6.36 a week"
  })
}
