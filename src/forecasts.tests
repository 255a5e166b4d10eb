import keys
import tasks
import server/scenarios
import ./scenes { add_shirt, admin, forecast_body, hire, open_store, set_curve, with_server }

with scenarios
with Keys, keys.KeyChecks = scenes.test_keys()

const path: Str = "/styles/1/forecast"

fn daily_steps(count: Size) -> List<(Int, Int)> { List.filled_by(count, day => (day, 50)) }

test "a style starts with 7 days and no curve, and each forecast replaces its last" {
  with_server(() => {
    add_shirt()
    _ = admin().post("/styles", scenes.shirt_body.replace("Oxford", "Linen"))
    expect admin().get(path).body == `{"enough_days":7,"curve":[]}`
    for body in [
      forecast_body(daily_steps(60), 365),
      `{"enough_days":1,"curve":[{"from":"2000-01-01","percent":0},{"from":"9999-12-31","percent":1000}]}`,
      `{"enough_days":120,"curve":[]}`,
    ] {
      expect admin().post(path, body).status() == 204 and admin().get(path).body == body
    }

    expect admin().get("/styles/2/forecast").body == `{"enough_days":7,"curve":[]}`
  })
}

test "a forecast that's malformed is refused, and changes nothing" {
  with_server(() => {
    add_shirt()
    set_curve([(1, 50)], 40)
    for body in [
      forecast_body([], 0),
      forecast_body([], 366),
      `{"enough_days":7.5,"curve":[]}`,
      `{"enough_days":7}`,
      `{"enough_days":7,"curve":null}`,
      `{"curve":[]}`,
      forecast_body([(1, -1)]),
      forecast_body([(1, 1001)]),
      `{"enough_days":7,"curve":[{"from":"2027-03-01","percent":50.5}]}`,
      `{"enough_days":7,"curve":[{"from":"2027-03-01"}]}`,
      forecast_body([(1, 50), (1, 60)]),
      forecast_body([(1, 50), (3, 60), (2, 70)]),
      `{"enough_days":7,"curve":[{"from":"1999-12-31","percent":50}]}`,
      forecast_body(daily_steps(61)),
    ] {
      expect admin().post(path, body).status() == 400
      expect admin().get(path).body == forecast_body([(1, 50)], 40)
    }
  })
}

test "forecasts are for merchandisers, and for styles that exist" {
  with_server(() => {
    body = forecast_body([])
    expect admin().get(path).status() == 404 and admin().post(path, body).status() == 404
    add_shirt()
    ann = hire("ann", open_store("Leeds"))
    expect ann.get(path).status() == 403 and ann.post(path, body).status() == 403
  })
}

test "two forecasts and a delivery at once all succeed, and one forecast is left whole" {
  with_server(() => {
    add_shirt()
    _ = open_store("Leeds")
    bodies = [forecast_body([(1, 50)], 10), forecast_body([(2, 60), (3, 70)], 20)]
    statuses = simulate(only: [], () => tasks.map_index(3, at => {
      if at < 2 { return admin().post(path, bodies[at]).status() }
      scenes.record(admin(), 1, "delivery", "blue S 1").status()
    }))

    expect statuses == [204, 204, 204] and bodies.has(admin().get(path).body)
  })
}
