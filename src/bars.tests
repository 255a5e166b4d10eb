// Tests of which stores can receive a style.
import keys
import tasks
import server/db
import server/scenarios
import ./raw_sql { Move, commits_after, moving, outcome_of, tables_changed_by }
import ./scenes { add_linen_shirt, admin, approve_as, handle, planned, record, shelf, with_server }

with scenarios
with Keys, keys.KeyChecks = scenes.test_keys()

fn stock_only_c() {
  scenes.three_stores([
    (3, "delivery", "blue S 20, blue L 20", "2027-01-31"),
    (3, "sale", "blue S 6, blue L 6", "2027-02-19"),
  ])
}

test "a stray piece doesn't get a store sent the style" {
  (comes_by, goes_by) = each(("return", "sale"), ("delivery", "write_off"))
  with_server(() => {
    stock_only_c()
    record(2, comes_by, "blue S 1")
    expect planned() == []
    record(2, goes_by, "blue S 1")
    expect planned() == []
  })
}

test "a store can receive a style only while it has a net sale of it" {
  with_server(() => {
    stock_only_c()
    record(2, "delivery", "blue S 1")
    record(2, "sale", "blue S 1")
    expect planned() == ["complete_core_sizes: blue S 8, blue L 8 from C to B, for 48000 less 1600"]
    record(2, "return", "blue S 1")
    refusal = approve_as(admin(), 1)
    expect refusal.status() == 409 and refusal.text_at("code") == "cannot_receive"
    expect shelf(3) == "blue S 14, blue L 14"
    expect admin().get("/proposals/1").text_at("status") == "proposed"

    // That reason comes ahead of any other. One size's net sale is enough, whatever another's is.
    record(3, "write_off", "blue S 14")
    expect approve_as(admin(), 1).text_at("code") == "cannot_receive"
    record(2, "sale", "blue S 1")
    record(2, "return", "blue L 2")
    expect approve_as(admin(), 1).text_at("code") == "not_in_stock"
  })
}

// Approves a proposal of one transfer, which has the same id, and has that sent and received.
fn carry_out(id: Int, from: Int, to: Int) {
  expect approve_as(admin(), id).status() == 204
  expect handle(admin(), from, "send", id) == 204 and handle(admin(), to, "receive", id) == 204
}

// C has 5 large that don't sell there, and that only B could sell.
fn stock_c_with_large() { record(3, "delivery", "blue L 5", "2027-01-31") }

const large_to_b: Str = "clear_style: blue L 5 from C to B, for 15000 less 1050"
const small_to_a: Str = "clear_style: blue S 1 from B to A, for 3000 less 850"

fn is_b_sent_any() -> Bool { planned().any(each => each.contains("to B")) }

test "a store that gives up a style stays out of it until a delivery, and can still be a donor" {
  with_server(() => {
    scenes.propose_clearing_b()
    carry_out(1, 2, 1)
    stock_c_with_large()
    expect planned() == []

    record(2, "return", "blue S 1")
    expect planned() == [small_to_a]
    record(2, "delivery", "blue S 1", "2027-02-28")
    expect not is_b_sent_any()
    record(2, "delivery", "blue S 1")
    expect planned() == [large_to_b]
  })
}

test "a piece that a count finds doesn't lift the bar" {
  with_server(() => {
    scenes.propose_clearing_b()
    carry_out(1, 2, 1)
    stock_c_with_large()
    expect scenes.send_count(admin(), 2, "blue S 1").int_at("lines.0.change") == 1
    expect planned() == [small_to_a]
  })
}

test "a clearance that's canceled bars nobody" {
  with_server(() => {
    scenes.propose_clearing_b()
    expect approve_as(admin(), 1).status() == 204 and handle(admin(), 2, "cancel", 1) == 204
    stock_c_with_large()
    record(1, "delivery", "blue S 40")
    expect planned() == [large_to_b]
  })
}

test "only a delivery of that style, recorded after the approval, lifts the bar" {
  with_server(() => {
    scenes.propose_clearing_b()
    record(2, "delivery", "blue S 1, blue L 1")
    record(2, "write_off", "blue S 1, blue L 1")
    carry_out(1, 2, 1)
    stock_c_with_large()

    // A second clearance is canceled, which leaves the first.
    record(2, "return", "blue S 1")
    expect planned() == [small_to_a]
    expect approve_as(admin(), 2).status() == 204 and handle(admin(), 2, "cancel", 2) == 204
    record(1, "delivery", "blue S 40")
    record(2, "return", "blue S 1")
    record(2, "sale", "blue S 1")
    record(2, "write_off", "blue S 1")
    add_linen_shirt()
    record(2, "delivery", "blue S 1", style_id: 2)
    scenarios.move_clock(scenarios.day * 2)
    expect planned() == []

    record(2, "delivery", "blue S 1", "2027-03-01")
    expect is_b_sent_any()
  })
}

// The piece's movement has a lower id than the approval's, though the approval never saw it.
test "a piece that comes in during the approval counts as coming after it" {
  (kind, net_sold, lifts_the_bar) = each(("delivery", 0, true), ("return", -1, false))
  with_server(() => {
    scenes.propose_clearing_b()
    record(2, "delivery", "blue L 1")
    record(2, "sale", "blue L 1")
    (is_saved, _) = tasks.all(
      () => commits_after(2s, db.all_read_committed(), [
        moving(Move { store_id: 2, kind, change: 1, size: "L", net_sold }),
      ]),
      () => {
        scenarios.wait(1s)
        carry_out(1, 2, 1)
      },
    )

    stock_c_with_large()
    expect is_saved and is_b_sent_any() == lifts_the_bar
  })
}

// Stores proposal 2, of C's large to B, as a plan from before the bar would have.
fn propose_large_to_b() {
  expect outcome_of([
    """
      with proposed as (
        insert into proposal (style_id, to_store_id, status) values (1, 2, 'proposed') returning id
      ), parcel as (
        insert into transfer (proposal_id, style_id, from_store_id, to_store_id, status, purpose,
          extra_margin_cents, shipping_cents)
        select id, 1, 3, 2, 'proposed', 'clear_style', 15000, 1050 from proposed returning id)
      insert into transfer_line select id, 0, 'blue', 'L', 5 from parcel
      """,
  ]) == "saved"
}

test "a proposal to a cleared store can't be approved, wherever its own parcel has got to" {
  with_server(() => {
    scenes.propose_clearing_b()
    stock_c_with_large()
    propose_large_to_b()
    for path in [
      "/proposals/1/approve", "/stores/2/transfers/1/send", "/stores/1/transfers/1/receive",
    ] {
      expect admin().post(path, "").status() == 204
      changed =
        tables_changed_by(() => expect approve_as(admin(), 2).text_at("code") == "cannot_receive")
      expect changed.is_empty()
    }

    record(2, "delivery", "blue S 1")
    expect approve_as(admin(), 2).status() == 204
  })
}

test "a parcel that was approved before the bar is still received, and that lifts it" {
  with_server(() => {
    scenes.propose_clearing_b()
    carry_out(1, 2, 1)
    stock_c_with_large()
    propose_large_to_b()
    expect outcome_of([
      "update transfer set status = 'approved' where id = 2",
      moving(Move { store_id: 3, kind: "transfer_out", change: -5, size: "L", transfer_id: 2 }),
    ]) == "saved"
    expect handle(admin(), 3, "send", 2) == 204 and handle(admin(), 2, "receive", 2) == 204
    record(2, "sale", "blue L 5")
    stock_c_with_large()
    expect planned() == [large_to_b]
  })
}
