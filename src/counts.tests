import keys
import tasks
import server/scenarios { Reply }
import ./scenes {
  add_linen_shirt, admin, approve_as, handle, hire, plan_shirt, record, send_count, send_movements,
  shelf, with_a_and_b, with_b_cleared, with_server,
}

with scenarios
with Keys, keys.KeyChecks = scenes.test_keys()

fn changes_in(reply: Reply) -> List<Int> {
  expect reply.status() == 200
  List.filled_by(reply.int_at("lines.size"), at => reply.int_at("lines.{at}.change"))
}

fn changes(store_id: Int, lines: Str) -> List<Int> {
  changes_in(send_count(admin(), store_id, lines))
}

// A store's movements that are dated today, each as in "write_off S -2".
fn moved_today(store_id: Int) -> List<Text> {
  json.parse(admin().get("/stores/{store_id}/styles/1/movements").body)
    .at("items")
    .items()
    .filter(each => each.at("day").text() == scenes.date(0))
    .map(each => "{each.at("kind").text()} {each.at("size").text()} {each.at("change").int()}")
}

fn look(store_id: Int, path: Str) -> Text {
  admin().get("/stores/{store_id}/styles/1").json_at("items.{path}")
}

test "missing pieces are written off once, and a plan goes by what's left" {
  with_a_and_b(() => {
    expect send_count(hire("bea", 2), 2, "blue L 0, blue S 6").body
      == `{"lines":[{"color":"blue","size":"L","counted":0,"change":0},{"color":"blue","size":"S","counted":6,"change":-2}]}`
    expect changes(2, "blue L 0, blue S 6") == [0, 0] and shelf(2) == "blue S 6"

    listed = admin().get("/stores/2/styles/1/movements")
    expect listed.int_at("items.size") == 4
      and listed.json_at("items.3")
        == `{"id":7,"day":"2027-03-01","kind":"write_off","color":"blue","size":"S","change":-2,"account_id":2}`

    expect scenes.planned() == ["clear_style: blue S 6 from B to A, for 18000 less 1100"]
  })
}

test "extra pieces are found today, and a size that's left out stays as it is" {
  with_a_and_b(() => {
    expect changes(1, "blue S 2") == [2] and moved_today(1) == ["found S 2"]
    expect look(1, "0")
      == `{"color":"blue","size":"S","is_core":true,"on_hand":2,"net_sold":10,"days_available":11,"weekly_demand":6.36}`
    expect shelf(1) == "blue S 2, blue L 1"
  })
}

test "one count can find the most of one size, and write off all of another" {
  with_a_and_b(() => {
    expect changes(2, "blue L 100000, blue S 0") == [100000, -8]
    expect moved_today(2) == ["found L 100000", "write_off S -8"] and shelf(2) == "blue L 100000"
    expect [look(2, "0.net_sold"), look(2, "0.days_available")] == ["0", "30"]
    expect [look(2, "1.net_sold"), look(2, "1.days_available")] == ["2", "11"]
  })
}

test "a count changes no proposal, and approval goes by the stock as it then stands" {
  with_a_and_b(() => {
    expect plan_shirt() == "[1]"
    proposed = admin().get("/proposals/1")
    expect proposed.text_at("status") == "proposed"
    expect proposed.int_at("transfers.0.lines.0.quantity") == 8
    expect changes(2, "blue S 7") == [-1] and admin().get("/proposals/1").body == proposed.body

    refused = approve_as(admin(), 1)
    expect refused.status() == 409 and refused.text_at("code") == "not_in_stock"
    expect changes(2, "blue S 8") == [1] and approve_as(admin(), 1).status() == 204
    expect admin().get("/proposals/1").int_at("transfers.0.extra_margin_cents") == 24000
  })
}

test "a store that never had the style hasn't had it until it counts a piece" {
  with_a_and_b(() => {
    expect changes(3, "blue S 0") == [0]
    expect admin().get("/stores/3/styles/1/movements").int_at("items.size") == 0
    expect [look(3, "0.weekly_demand"), look(3, "1.weekly_demand")] == ["0", "0"]
    expect changes(3, "blue L 3") == [3]
    expect [look(3, "1.on_hand"), look(3, "1.days_available")] == ["3", "1"]
  })
}

test "a count and a sale at the same moment both succeed, in one order or the other" {
  with_a_and_b(() => {
    (counted, sold) = simulate(only: [], () => {
      tasks.all(
        () => changes(2, "blue S 5"),
        () => send_movements(admin(), 2, "sale", "blue S 1").status(),
      )
    })

    expect sold == 204
    expect (counted == [-3] and shelf(2) == "blue S 4")
      or (counted == [-2] and shelf(2) == "blue S 5")
  })
}

test "of two equal counts at once only one records anything, even of a size that's new there" {
  (store_id, expected) = each((2, [-2, 1]), (3, [6, 1]))
  with_a_and_b(() => {
    both =
      simulate(only: [], () => tasks.map_index(2, _ => changes(store_id, "blue S 6, blue L 1")))
    expect both.has(expected) and both.has([0, 0])
    expect shelf(store_id) == "blue S 6, blue L 1" and moved_today(store_id).size == 2
  })
}

// Another copy of the server, whose clock is ahead, can record a movement for this one's tomorrow.
test "a count that the ledger refuses at its last line records nothing" {
  with_a_and_b(() => {
    scenarios.move_clock(scenarios.day)
    record(1, "delivery", "blue S 5")
    scenarios.move_clock(scenarios.day * -1)
    refused = send_count(admin(), 1, "blue L {each(0, 1)}, blue S 0")
    expect refused.status() == 409 and refused.text_at("error").starts_with("Line 2 would take")
    expect shelf(1) == "blue S 5, blue L 1" and moved_today(1) == []
  })
}

test "a retry with the count's key gets its first reply, and doesn't undo a later sale" {
  with_a_and_b(() => {
    bea = hire("bea", 2).with_header("idempotency-key", "k")
    first = send_count(bea, 2, "blue S 6")
    record(2, "sale", "blue S 1")
    again = send_count(bea, 2, "blue S 6")
    expect changes_in(first) == [-2] and changes_in(again) == [-2] and again.body == first.body
    expect shelf(2) == "blue S 5"
  })
}

test "a count with one bad line records nothing" {
  with_a_and_b(() => {
    for bad in [
      "blue L -1",
      "blue L 100001",
      "blue L 1.5",
      "blue L null",
      `blue L "1"`,
      "blue S 6",
      "blue S 5",
      "red L 1",
      "blue M 0",
    ] {
      expect send_count(admin(), 2, "blue S 6, {bad}").status() == 400
    }

    for body in [`{"lines":[]}`, `{}`, `{"lines":[{"color":"blue","size":"S"}]}`] {
      expect admin().post("/stores/2/styles/1/count", body).status() == 400
    }

    expect send_movements(admin(), 2, "found", "blue S 1").status() == 400
    expect shelf(2) == "blue S 8" and moved_today(2) == []
  })
}

test "staff count only their own store, and the store and the style have to exist" {
  with_a_and_b(() => {
    ann = hire("ann", 1)
    expect send_count(ann, 2, "blue S 6").status() == 403 and shelf(2) == "blue S 8"
    expect send_count(ann, 1, "blue S 6").status() == 200
    expect send_count(admin(), 4, "blue S 6").status() == 404
    expect send_count(ann, 1, "blue S 6", style_id: 2).status() == 404
  })
}

// ## Counts and transfers
test "a parcel's pieces are counted at the donor until they're sent, and are never found" {
  with_b_cleared(() => {
    expect changes(2, "blue S 8, blue L 0") == [0, 0] and changes(1, "blue S 0") == [0]
    expect handle(admin(), 2, "send", 1) == 204
    expect changes(2, "blue S 0") == [0] and changes(1, "blue S 0") == [0]
    expect handle(admin(), 1, "receive", 1) == 204
    expect changes(2, "blue S 0") == [0] and changes(1, "blue S 8") == [0]
    expect [shelf(1), shelf(2)] == ["blue S 8, blue L 1", ""]
  })
}

test "what's counted beyond the parcel is the store's stock, of that style alone" {
  with_b_cleared(() => {
    expect changes(2, "blue S 11") == [3] and changes(2, "blue S 11") == [0]
    expect changes(2, "blue S 9") == [-2] and shelf(2) == "blue S 1"
    add_linen_shirt()
    expect changes_in(send_count(admin(), 2, "blue S 0", style_id: 2)) == [0]
  })
}

test "a count that's short of the parcel records nothing, until the transfer is canceled" {
  with_b_cleared(() => {
    refused = send_count(admin(), 2, "blue L 1, blue S 7")
    expect refused.status() == 409 and refused.text_at("code") == "not_enough_stock"
    expect refused.text_at("error").starts_with("Line 2 has fewer pieces")
    expect moved_today(2) == ["transfer_out S -8"]
    expect handle(admin(), 2, "cancel", 1) == 204
    expect changes(2, "blue L 1, blue S 7") == [1, -1] and shelf(2) == "blue S 7, blue L 1"
  })
}

test "a count that's right changes nothing, though an approval or a canceling races it" {
  set_time_limit(5m)
  is_approved = each(false, true)
  with_a_and_b(() => {
    expect plan_shirt() == "[1]"
    if is_approved { expect approve_as(admin(), 1).status() == 204 }
    rival = if is_approved { "/stores/2/transfers/1/cancel" } else { "/proposals/1/approve" }
    (counted, status) = simulate(only: [], () => {
      tasks.all(() => changes(2, "blue S 8"), () => admin().post(rival, "").status())
    })

    expect counted == [0] and status == 204
    expect shelf(2) == if is_approved { "blue S 8" } else { "" }
  })
}

// ## Counts while a parcel is under way
fn expect_under_way(reply: Reply, line_number: Int, transfer_id: Int = 1) {
  expect reply.status() == 409 and reply.text_at("code") == "parcel_under_way"
  expect reply.text_at("error").starts_with("Line {line_number} ")
  expect reply.text_at("error").contains("transfer {transfer_id},")
}

test "a receiver can't find a parcel's size until it has received the parcel" {
  with_b_cleared(() => {
    expect_under_way(send_count(admin(), 1, "blue S 8"), 1)
    expect handle(admin(), 2, "send", 1) == 204
    expect_under_way(send_count(admin(), 1, "blue L 3, blue S 8"), 2)
    expect shelf(1) == "blue L 1" and moved_today(1) == []
    expect changes(1, "blue L 3, blue S 0") == [2, 0]
    expect handle(admin(), 1, "receive", 1) == 204 and changes(1, "blue S 9") == [1]
  })
}

test "a donor can't find the size of a parcel that it has sent" {
  with_b_cleared(() => {
    expect changes(2, "blue S 8") == [0] and handle(admin(), 2, "send", 1) == 204
    expect_under_way(send_count(admin(), 2, "blue S 8"), 1)
    expect changes(2, "blue S 0, blue L 1") == [0, 1]
    expect handle(admin(), 1, "receive", 1) == 204
    expect [shelf(1), shelf(2)] == ["blue S 8, blue L 1", "blue L 1"]
  })
}

test "a parcel that's canceled is no longer expected" {
  with_b_cleared(
    () => expect handle(admin(), 2, "cancel", 1) == 204 and changes(1, "blue S 2") == [2]
  )
}

test "a count that races the sending or the receiving of a parcel doesn't double it" {
  set_time_limit(5m)
  (store_id, action, expected) = each((2, "send", ""), (1, "receive", "blue S 8, blue L 1"))
  with_b_cleared(() => {
    if action == "receive" { expect handle(admin(), 2, "send", 1) == 204 }
    (counted, status) = simulate(
      only: [],
      () => tasks.all(
        () => send_count(admin(), store_id, "blue S 8"),
        () => handle(admin(), store_id, action, 1),
      ),
    )

    if counted.status() == 200 {
      expect changes_in(counted) == [0]
    } else {
      expect_under_way(counted, 1)
    }

    expect status == 204 and shelf(store_id) == expected
  })
}

// Until it's received, some or all of the parcel could be in either building when that's counted.
test "whoever counts a parcel's pieces on its way, the chain ends with just those" {
  (store_id, counted, is_sent) = (each(1, 2), each(0, 1, 8), each(false, true))
  with_b_cleared(() => {
    if is_sent { expect handle(admin(), 2, "send", 1) == 204 }
    _ = send_count(admin(), store_id, "blue S {counted}")
    if not is_sent { expect handle(admin(), 2, "send", 1) == 204 }
    expect handle(admin(), 1, "receive", 1) == 204
    expect [shelf(1), shelf(2)] == ["blue S 8, blue L 1", ""]
  })
}

test "a parcel holds up only finds of its own style, at its own two stores" {
  with_b_cleared(() => {
    expect handle(admin(), 2, "send", 1) == 204 and changes(3, "blue S 2") == [2]
    add_linen_shirt()
    expect changes_in(send_count(admin(), each(1, 2), "blue S 2", style_id: 2)) == [2]
  })
}

// York (2) and Hull (3) are to send blue small and blue medium to Leeds (1), as transfers 1 and 2.
test "the error names the transfer that has the line's color and size" {
  with_server(() => {
    _ = scenes.broken_runs()
    expect plan_shirt() == "[1]"
    expect approve_as(admin(), 1).status() == 204
    expect_under_way(send_count(admin(), 1, "white S 1, blue M 1, blue S 1"), 2, transfer_id: 2)
    expect changes(1, "white S 1") == [1]
  })
}

test "of two parcels with the line's size, the error names the earliest that isn't yet received" {
  with_a_and_b(() => {
    record(3, "delivery", "blue S 5", scenes.date(-29))
    expect plan_shirt() == "[1]"
    expect scenes.describe_proposal(1) == [
      "clear_style: blue S 8 from B to A, for 24000 less 1200",
      "clear_style: blue S 5 from C to A, for 15000 less 1050",
    ]

    expect approve_as(admin(), 1).status() == 204 and handle(admin(), 3, "send", 2) == 204
    expect_under_way(send_count(admin(), 1, "blue S 1"), 1, transfer_id: 1)
    expect handle(admin(), 2, "send", 1) == 204 and handle(admin(), 1, "receive", 1) == 204
    expect_under_way(send_count(admin(), 1, "blue S 9"), 1, transfer_id: 2)
    expect changes(1, "blue S 7") == [-1]
    expect handle(admin(), 1, "receive", 2) == 204 and shelf(1) == "blue S 12, blue L 1"
  })
}

test "not_enough_stock comes first, even if it's for a later line" {
  with_b_cleared(() => {
    scenarios.move_clock(scenarios.day)
    record(1, "delivery", "blue L 5")
    scenarios.move_clock(scenarios.day * -1)
    expect send_count(admin(), 1, "blue S 8, blue L 0").text_at("code") == "not_enough_stock"
  })
}

test "a donor's unsent parcels are added up, even to more than a store can hold" {
  with_server(() => {
    scenes.three_stores([
      (1, "delivery", "blue S 60000", scenes.date(-9)),
      (1, "sale", "blue S 60000", scenes.date(-1)),
      (3, "delivery", "blue S 60000", scenes.date(-9)),
      (3, "sale", "blue S 60000", scenes.date(-1)),
    ])

    for id in 1..=2 {
      record(2, "delivery", "blue S 60001, blue L 2")
      expect plan_shirt() == "[{id}]" and approve_as(admin(), id).status() == 204
    }

    expect send_count(admin(), 2, "blue S 100000").text_at("code") == "not_enough_stock"
    expect changes(2, "blue L 4") == [0]
  })
}
