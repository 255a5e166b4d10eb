import keys
import tasks
import server/scenarios { wait }
import ./raw_sql { outcome_of }
import ./scenes { add_shirt, admin, hire, open_store, record, send_movements, shelf, with_server }

with scenarios
with Keys, keys.KeyChecks = scenes.test_keys()
with slots.Slots = slots.SlotTable.new()  // The server shares these, so a test can take its turns.

test "deliveries and returns add to the stock, and sales and write-offs take from it" {
  with_server(() => {
    add_shirt()
    ann = hire("ann", open_store("Leeds"))
    expect send_movements(ann, 1, "delivery", "blue S 5, blue M 2, blue M 1").status() == 204
    expect send_movements(ann, 1, "sale", "blue S 2").status() == 204
    expect send_movements(ann, 1, "return", "white L 1").status() == 204
    expect send_movements(ann, 1, "write_off", "blue M 1").status() == 204
    expect shelf(1) == "blue S 3, blue M 2, white L 1"
    expect ann.get("/stores/1/styles/1/movements").json_at("items.3")
      == `{"id":4,"day":"2027-03-01","kind":"sale","color":"blue","size":"S","change":-2,"account_id":2}`
  })
}

test "a request with one bad line records nothing" {
  with_server(() => {
    add_shirt()
    (ann, york) = (hire("ann", open_store("Leeds")), open_store("York"))
    expect send_movements(ann, 1, "delivery", "blue S 1, blue M 1", "2027-02-10").status() == 204
    expect send_movements(ann, 1, "sale", "blue S 1, blue M 2").text_at("code")
      == "not_enough_stock"
    expect send_movements(ann, 1, "sale", "blue S 1", "2027-02-09").text_at("code")
      == "not_enough_stock"
    expect send_movements(ann, 1, "delivery", "blue S 100000").text_at("code") == "too_much_stock"
    expect send_movements(ann, 1, "sale", "blue S 1", "2027-03-02").status() == 400
    expect send_movements(ann, 1, "sale", "blue S 1, red S 1").status() == 400
    expect send_movements(ann, 1, "sale", "blue S -1").status() == 400
    for kind in ["found", "transfer_out", "transfer_in", "transfer_back"] {
      expect send_movements(ann, 1, kind, "blue S 1").status() == 400
    }

    expect send_movements(ann, york, "delivery", "blue S 1").status() == 403
    expect shelf(1) == "blue S 1, blue M 1" and shelf(york) == ""
  })
}

test "when two tills sell the last piece at once, only one does" {
  with_server(() => {
    add_shirt()
    record(open_store("Leeds"), "delivery", "blue S 1")
    statuses = tasks.map_index(2, _ => send_movements(admin(), 1, "sale", "blue S 1").status())
    expect statuses.sorted() == [204, 409] and shelf(1) == ""
  })
}

test "a retry doesn't record a delivery twice, even if a reply is lost" {
  with_server(() => {
    add_shirt()
    ann = hire("ann", open_store("Leeds")).with_header("idempotency-key", "k")
    _ = simulate(only: [:lost_reply], () => send_movements(ann, 1, "delivery", "blue S 4"))
    expect send_movements(ann, 1, "delivery", "blue S 4").status() == 204
    expect shelf(1) == "blue S 4"
  })
}

test "a key can't be used again for another sale, and still works for its own" {
  scenes.with_a_and_b(() => {
    bea = hire("bea", 2).with_header("idempotency-key", "k")
    expect send_movements(bea, 2, "sale", "blue S 1").status() == 204
    refusal = send_movements(bea, 2, "sale", "blue S 2")
    expect refusal.status() == 409 and refusal.text_at("code") == "key_reused"
    expect send_movements(bea, 2, "sale", "blue S 1").status() == 204 and shelf(2) == "blue S 7"
  })
}

test "the database refuses stock that differs from its movements" {
  with_server(() => {
    add_shirt()
    record(open_store("Leeds"), "delivery", "blue S 1")
    expect outcome_of(["update stock set on_hand = 1"]) == "saved"
    expect outcome_of(["update stock set on_hand = 2"]).contains("stock_adds_up")
    expect outcome_of(["update movement set day = day - 1"]).contains("movement_is_final")
    expect outcome_of(["delete from movement"]).contains("stock_adds_up")
    expect outcome_of(["delete from movement", "delete from stock"]).contains("movement_is_kept")
  })
}

test "demand comes from the days on which a size was available, even if it's recorded late" {
  with_server(() => {
    add_shirt()
    (ann, york) = (hire("ann", open_store("Leeds")), open_store("York"))
    _ = send_movements(ann, 1, "delivery", "blue S 20, blue M 10", "2027-02-02")
    _ = send_movements(ann, 1, "sale", "blue S 11", "2027-02-20")
    _ = send_movements(ann, 1, "return", "blue S 1", "2027-02-21")
    _ = send_movements(ann, 1, "sale", "blue M 10", "2027-02-08")

    stock = ann.get("/stores/1/styles/1")
    expect stock.json_at("items.0")
      == `{"color":"blue","size":"S","is_core":true,"on_hand":10,"net_sold":10,"days_available":28,"weekly_demand":2.5}`
    expect stock.json_at("items.1")
      == `{"color":"blue","size":"M","is_core":true,"on_hand":0,"net_sold":10,"days_available":7,"weekly_demand":10}`
    expect admin().get("/stores/{york}/styles/1").json_at("items.7")
      == `{"color":"white","size":"XL","is_core":false,"on_hand":0,"net_sold":0,"days_available":0,"weekly_demand":0}`
  })
}

test "a look that has waited 25 seconds for its turn gets 429, and 200 once a turn is free" {
  with_server(() => {
    add_shirt()
    ann = hire("ann", open_store("Leeds"))
    _ = tasks.map_index(max_looks_at_once + 1, at => {
      if at < max_looks_at_once {
        _ = slots.run_when_free("looks", () => max_looks_at_once, 1s, () => wait(2m))
      } else {
        wait(1s)
        began = Clock.now()
        reply = ann.get("/stores/1/styles/1")
        expect reply.status() == 429 and reply.text_at("code") == "busy"
        expect 25s <= Clock.now() - began < 25.1s
      }
    })

    expect ann.get("/stores/1/styles/1").status() == 200
  })
}
