import keys
import tasks
import server/scenarios
import ./raw_sql { outcome_of }
import ./scenes {
  admin, approve_as, broken_runs, describe_proposal, plan_shirt, record, send_movements, shelf,
  with_server,
}

with scenarios
with Keys, keys.KeyChecks = scenes.test_keys()

const york_before: Str = "blue S 40, blue M 1, blue L 2"
const york_after: Str = "blue S 12, blue M 1, blue L 2"

test "approval sets the donors' pieces aside, once" {
  with_server(() => {
    staff = broken_runs()
    _ = plan_shirt()
    expect approve_as(staff[0], 1).status() == 403 and approve_as(admin(), 9).status() == 404
    expect tasks.map_index(2, _ => approve_as(admin(), 1).status()).sorted() == [204, 409]
    expect [shelf(1), shelf(2), shelf(3)] == ["blue L 30", york_after, ""]
    expect admin().get("/proposals/1").text_at("transfers.1.status") == "approved"
    expect admin().post("/proposals/1/reject", "").text_at("code") == "already_decided"

    // What's on its way isn't proposed again, and setting it aside isn't a sale.
    expect plan_shirt() == "[]"
    expect staff[1].get("/stores/2/styles/1").int_at("items.0.net_sold") == 0
    expect outcome_of(["update transfer_line set quantity = quantity + 1"])
      .contains("transfer_line_is_final")
    expect outcome_of(["update transfer set status = 'received'"])
      .contains("transfer_keeps_the_total")
  })
}

test "a proposal that was rejected or superseded can't be approved" {
  with_server(() => {
    _ = broken_runs()
    expect plan_shirt() == "[1]" and plan_shirt() == "[2]"
    expect admin().post("/proposals/2/reject", "").status() == 204
    expect approve_as(admin(), 1).text_at("error") == "That proposal has been superseded."
    expect approve_as(admin(), 2).text_at("error") == "That proposal has been rejected."
    expect shelf(2) == york_before
  })
}

test "a proposal is refused if the stock has changed so that it breaks a rule" {
  (store_id, kind, lines, code) = each(
    (3, "sale", "blue M 1", "not_in_stock"),
    (3, "return", "white XL 1", "breaks_core_sizes"),
    (2, "write_off", "blue S 12", "breaks_core_sizes"),
    (1, "delivery", "blue M 30", "does_not_pay"),
    (1, "write_off", "blue L 30", "completes_nothing"),
  )

  with_server(() => {
    _ = broken_runs()
    _ = plan_shirt()
    record(store_id, kind, lines)
    before = [shelf(1), shelf(2), shelf(3)]
    expect approve_as(admin(), 1).text_at("code") == code
    expect [shelf(1), shelf(2), shelf(3)] == before
    expect admin().get("/proposals/1").text_at("status") == "proposed"
  })
}

test "approval goes by today's shipping costs" {
  with_server(() => {
    _ = broken_runs()
    _ = plan_shirt()
    _ = admin().patch("/stores/3", `{"parcel_cents":17700}`)
    expect approve_as(admin(), 1).text_at("code") == "does_not_pay"
    _ = admin().patch("/stores/3", `{"parcel_cents":17699}`)
    expect approve_as(admin(), 1).status() == 204
    expect admin().get("/proposals/1").int_at("transfers.1.shipping_cents") == 17_999
  })
}

test "one completed color is enough, so a color whose set has broken since the plan is sent too" {
  with_server(() => {
    scenes.three_stores(
      [
        (1, "delivery", "blue S 10, blue L 1, red S 10, red L 1", scenes.date(-29)),
        (2, "delivery", "blue S 8, blue L 40, red S 8, red L 40", scenes.date(-29)),
        (1, "sale", "blue S 10, red S 10", scenes.date(-20)),
        (2, "sale", "blue L 20, red L 20", scenes.date(-20)),
      ],
      colors: `["blue","red"]`,
    )

    both_colors = "complete_core_sizes: blue S 7, red S 7 from B to A, for 42000 less 1500"
    expect scenes.planned() == [both_colors]
    record(1, "sale", "red L 1")
    expect approve_as(admin(), 1).status() == 204 and describe_proposal(1) == [both_colors]
  })
}

test "a sale and an approval at the same time can't both take the same piece" {
  with_server(() => {
    staff = broken_runs()
    _ = plan_shirt()
    ends = simulate(only: [], () => tasks.map_index(2, i => {
      if i == 0 {
        approve_as(admin(), 1).status()
      } else {
        send_movements(staff[2], 3, "sale", "blue M 1").status()
      }
    }))

    expect (ends == [204, 409] and shelf(2) == york_after and shelf(3) == "")
      or (ends == [409, 204] and shelf(2) == york_before and shelf(3) == "blue M 5")
  })
}

test "two approvals at the same time can't take a donor's last piece between them" {
  set_time_limit(5m)
  with_server(() => {
    _ = broken_runs()
    bath = scenes.open_store("Bath")
    record(bath, "delivery", "blue S 5, blue M 6, blue L 6", "2027-02-02")
    record(bath, "sale", "blue S 5, blue M 5, blue L 5", "2027-02-21")

    // York is to send 28 small to Leeds and 7 to Bath, and then has just that many.
    expect plan_shirt() == "[1,2]"
    record(2, "write_off", "blue S 5")
    ends = simulate(only: [], () => tasks.map([1, 2], id => approve_as(admin(), id).status()))
    expect (ends == [204, 409] and shelf(2) == "blue S 7, blue M 1, blue L 2")
      or (ends == [409, 204] and shelf(2) == "blue S 28, blue M 1, blue L 2")
  })
}

// ## A transfer's purpose
const top_up: Str = "complete_core_sizes: blue S 7 from B to A, for 21000 less 1150"

// Proposal 1 is refused, and neither it nor any store's stock changes.
fn expect_refused(code: Str) {
  before = [admin().get("/proposals/1").body, shelf(1), shelf(2), shelf(3)]
  refusal = approve_as(admin(), 1)
  expect refusal.status() == 409 and refusal.text_at("code") == code
  expect [admin().get("/proposals/1").body, shelf(1), shelf(2), shelf(3)] == before
}

test "a top-up isn't approved as a clearance" {
  with_server(() => {
    scenes.propose_topping_up_a()
    expect describe_proposal(1) == [top_up]
    record(2, "sale", "blue S 1, blue L 2")
    expect_refused("purpose_changed")
    expect shelf(2) == "blue S 7"
  })
}

test "a top-up is judged as before if its donor has sold only some of the rest" {
  with_server(() => {
    scenes.propose_topping_up_a()
    if each(false, true) {
      record(2, "sale", "blue S 1")
      expect_refused("breaks_core_sizes")
    } else {
      record(2, "sale", "blue L 2")
      expect approve_as(admin(), 1).status() == 204
      expect describe_proposal(1) == [top_up]
    }
  })
}

test "a clearance isn't approved as a top-up, and a new plan clears the returned piece too" {
  with_server(() => {
    scenes.propose_clearing_b()
    record(2, "return", "blue S 1")
    expect_refused("purpose_changed")
    expect shelf(2) == "blue S 9" and plan_shirt() == "[2]"
    expect describe_proposal(2) == ["clear_style: blue S 9 from B to A, for 27000 less 1250"]
    expect approve_as(admin(), 2).status() == 204 and shelf(2) == ""
  })
}

test "whatever its donor has by then, an approval empties it just if a clearance was proposed" {
  (is_clearance, small_left, large) = (each(false, true), each(-1..=1), each(0..=1))
  with_server(() => {
    if is_clearance { scenes.propose_clearing_b() } else { scenes.propose_topping_up_a() }
    proposed = describe_proposal(1)
    small = small_left + if is_clearance { 8 } else { 7 }
    expect scenes.send_count(admin(), 2, "blue S {small}, blue L {large}").status() == 200
    match (small_left, large, is_clearance) {
      (-1, _, _) => expect_refused("not_in_stock")
      (0, 1, _) => expect_refused("breaks_core_sizes")
      (0, 0, false) | (1, _, true) => expect_refused("purpose_changed")
      else => {
        expect approve_as(admin(), 1).status() == 204 and describe_proposal(1) == proposed
        expect (shelf(2) == "") == is_clearance
      }
    }
  })
}

test "one transfer's purpose refuses the whole proposal, unless anything else does" {
  with_server(() => {
    _ = broken_runs()
    expect plan_shirt() == "[1]"
    record(3, "return", "blue M 1")
    expect_refused("purpose_changed")

    // Another copy of the server, whose clock is ahead, has York's small come in tomorrow.
    record(2, "write_off", "blue S 13")
    expect_refused("not_in_stock")
    scenarios.move_clock(scenarios.day)
    record(2, "delivery", "blue S 13")
    scenarios.move_clock(scenarios.day * -1)
    expect_refused("not_enough_stock")
  })
}
