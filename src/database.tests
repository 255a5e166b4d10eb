// Each test writes straight to the tables, as a faulty route would.
import keys
import sql
import tasks
import server/scenarios
import server/test_db
import ./main
import ./raw_sql { Move, commits_after, moving, outcome_of }
import ./scenes {
  add_linen_shirt, admin, approve_as, broken_runs, handle, plan_shirt, record, shelf, with_server,
}

with scenarios
with Keys, keys.KeyChecks = scenes.test_keys()

// In each test, transfer 1 is 28 of York's (2) small, and transfer 2 is all of Hull's (3) 6 medium.
// Both are for Leeds (1). This gives one of them a status and some movements, in one transaction.
fn by_hand(transfer_id: Int, status: Str?, moves: [Move]) -> Text {
  var statements = List<sql.Statement>()
  if status is some(next) { statements.push(set_status(next, transfer_id)) }
  size = if transfer_id == 1 { "S" } else { "M" }
  for move in moves { statements.push(moving(Move { ..move, size, transfer_id })) }
  outcome_of(statements)
}

fn set_status(status: Str, transfer_id: Int = 1) -> sql.Statement {
  "update transfer set status = {status} where id = {transfer_id}"
}

// These are movements of small for transfer 1, unless they're changed.
fn out_of(store_id: Int, count: Int) -> Move {
  Move { store_id, kind: "transfer_out", change: -count, transfer_id: 1 }
}

fn into(store_id: Int, count: Int) -> Move {
  Move { store_id, kind: "transfer_in", change: count, transfer_id: 1 }
}

fn back_to(store_id: Int, count: Int) -> Move {
  Move { store_id, kind: "transfer_back", change: count, transfer_id: 1 }
}

const wrong_store: Str = "transfer_moves_between_its_stores"
const lost_size: Str = "donor_keeps_its_core_sizes"

test "a donor can't be left without a core size, unless it's left with nothing" {
  with_server(() => {
    _ = broken_runs()
    _ = plan_shirt()

    // York's small in another color don't make up for its blue ones.
    record(2, "write_off", "blue S 12")
    record(2, "delivery", "white S 5")
    expect by_hand(1, "approved", [out_of(2, 28)]).contains(lost_size)
    record(2, "delivery", "blue S 1")
    expect by_hand(1, "approved", [out_of(2, 28)]) == "saved"

    record(3, "return", "white XL 1")
    expect by_hand(2, "approved", [out_of(3, 6)]).contains(lost_size)
    record(3, "sale", "white XL 1")
    expect by_hand(2, "approved", [out_of(3, 6)]) == "saved"

    // Selling the last one afterward is no fault of the transfer's.
    record(2, "sale", "blue S 1")
    expect handle(admin(), 2, "send", 1) == 204
  })
}

test "pieces leave only the donor, and only on approval" {
  with_server(() => {
    _ = broken_runs()
    _ = plan_shirt()
    record(3, "delivery", "blue S 60")
    expect by_hand(1, "approved", [out_of(3, 28)]).contains(wrong_store)
    expect by_hand(1, "approved", []).contains("transfer_keeps_the_total")
    expect by_hand(1, none, [out_of(2, 28)]).contains("transfer_keeps_the_total")
    expect by_hand(1, "canceled", [out_of(2, 28)]).contains("transfer_keeps_the_total")
    expect by_hand(1, "approved", [out_of(2, 27)]).contains("transfer_keeps_the_total")
    expect by_hand(1, none, [out_of(2, 28), into(1, 28)]).contains(wrong_store)
    expect by_hand(1, "received", [out_of(2, 28), into(1, 28)]).contains("transfer_only_advances")
    expect by_hand(1, "approved", [out_of(2, 28)]) == "saved"
  })
}

test "pieces are shelved only by the receiver, or by the donor if it cancels" {
  with_server(() => {
    _ = broken_runs()
    _ = plan_shirt()
    _ = approve_as(admin(), 1)
    add_linen_shirt()
    expect outcome_of(["insert into transfer_line values (1, 1, 'blue', 'L', 1)"])
      .contains("line_begins_as_proposed")
    expect by_hand(2, "canceled", []).contains("transfer_keeps_the_total")
    expect by_hand(2, none, [back_to(3, 6)]).contains(wrong_store)
    expect by_hand(2, "canceled", [back_to(1, 6)]).contains(wrong_store)
    expect by_hand(2, "canceled", [into(1, 6)]).contains(wrong_store)
    expect by_hand(2, "canceled", [back_to(3, 6)]) == "saved"

    _ = handle(admin(), 2, "send", 1)
    expect by_hand(1, "received", []).contains("transfer_keeps_the_total")
    expect by_hand(1, "received", [into(1, 29)]).contains("transfer_keeps_the_total")
    expect by_hand(1, "received", [into(3, 28)]).contains(wrong_store)
    expect by_hand(1, "received", [back_to(2, 28)]).contains(wrong_store)
    expect by_hand(1, "received", [Move { ..into(1, 28), style_id: 2 }]).contains(wrong_store)
    expect by_hand(1, "canceled", [back_to(2, 28)]).contains("transfer_only_advances")
    expect by_hand(1, "received", [into(1, 28)]) == "saved"
    expect by_hand(1, none, [out_of(2, 5), into(1, 5)]).contains("transfer_moves_once")
    expect [shelf(1), shelf(2), shelf(3)]
      == ["blue S 28, blue L 30", "blue S 12, blue M 1, blue L 2", "blue M 6"]
  })
}

test "a transfer can't be rewritten, or a movement be the opposite of its kind" {
  with_server(() => {
    _ = broken_runs()
    _ = plan_shirt()
    expect outcome_of(["update transfer set status = 'canceled', to_store_id = 3 where id = 1"])
      .contains("transfer_only_advances")
    expect outcome_of([
      "update transfer set status = 'canceled', shipping_cents = extra_margin_cents",
    ]).contains("transfer_pays")
    expect outcome_of(["update transfer set status = 'canceled', purpose = 'clear_style'"])
      .contains("transfer_keeps_its_purpose")
    expect outcome_of(["update transfer_line set quantity = 1"]).contains("transfer_line_is_final")
    expect outcome_of([
      """
        insert into transfer (proposal_id, style_id, from_store_id, to_store_id, status, purpose,
          extra_margin_cents, shipping_cents)
        values (1, 1, 2, 1, 'approved', 'clear_style', 2, 1)
        """,
    ]).contains("transfer_begins_as_proposed")
    for (kind, change, net_sold) in [
      ("sale", 1, -1),
      ("sale", -1, 0),
      ("write_off", -1, 1),
      ("found", -1, 0),
      ("found", 1, -1),
    ] {
      expect outcome_of([moving(Move { store_id: 2, kind, change, net_sold })])
        .contains("movement_suits_its_kind")
    }
  })
}

// ## The list of rules
const source: Str = embed "database.stet"

test "database.stet lists just the rules that are in force" {
  listed = source.lines()
    .filter_map(line => line.strip_prefix("// - "))
    .flat_map(entry => entry.cut(':').0.split(',').map(name => "{name.trim()}"))

  // This leaves out the keys and checks that Postgres named itself.
  with_server(() => {
    in_force = test_db.rows("""
      select regexp_replace(tgname, '^st_rule_(.*)_[0-9]+$', '\\1') from pg_trigger where not tgisinternal
      union select conname::text from pg_constraint
      where connamespace = 'public'::regnamespace and contype = 'c' and conname !~ '_check[0-9]*$'
      union select indexname::text from pg_indexes
      where schemaname = 'public' and indexdef ~ 'UNIQUE' and indexname !~ '_p?key$'
      """)
    expect in_force.filter_map(row => row[0]).sorted() == listed.sorted()
  })
}

// ## Writers that race
// The inner writer, at read committed, runs after the outer has written and before it commits.
fn overlap(
  outer_level: db.Isolation,
  outer: [sql.Statement],
  inner: [sql.Statement],
) -> List<Bool> {
  tasks.map_index(2, writer => {
    if writer == 0 { return commits_after(2s, outer_level, outer) }
    scenarios.wait(1s)
    commits_after(0s, db.all_read_committed(), inner)
  })
}

fn add_large() -> sql.Statement { "insert into transfer_line values (1, 1, 'blue', 'L', 1)" }

test "a line can't be slipped into a transfer while another writer approves it" {
  with_server(() => {
    scenes.propose_clearing_b()
    approval = [set_status("approved"), moving(out_of(2, 8))]
    expect overlap(db.all_read_committed(), [add_large()], approval) == [false, true]
    expect admin().get("/stores/2/packing-list").json_at("items.0.lines")
      == `[{"color":"blue","size":"S","quantity":8}]`
    expect shelf(2) == "" and handle(admin(), 2, "send", 1) == 204
  })
}

// What a writer might do to transfer 1 while it has this status. Some are whole steps, and others
// are parts of one, which could only pass by leaning on another writer.
fn writes_while(status: Str) -> List<List<sql.Statement>> {
  match status {
    "proposed" => [
      [set_status("approved"), moving(out_of(2, 8))],
      [set_status("approved")],
      [set_status("canceled")],
      [moving(out_of(2, 8))],
      [add_large()],
      [add_large(), moving(Move { ..out_of(1, 1), size: "L" })],
      ["delete from transfer_line"],
    ]
    "approved" => [
      [set_status("sent")],
      [set_status("canceled"), moving(back_to(2, 8))],
      [moving(back_to(2, 8))],
    ]
    else => [
      [set_status("received"), moving(into(1, 8))],
      [set_status("received")],
      [moving(into(2, 8))],
    ]
  }
}

// Each store has gained or lost by the transfer just what its lines and its status say.
fn expect_pieces_accounted_for() {
  expect test_db.rows("""
    select store_id, size, sum(change) from movement where transfer_id = 1
    group by store_id, size having sum(change) <> 0 order by 1, 2
    """)
    == test_db.rows("""
      select from_store_id, size, -quantity from transfer join transfer_line on transfer_id = id
      where status in ('approved', 'sent', 'received')
      union all
      select to_store_id, size, quantity from transfer join transfer_line on transfer_id = id
      where status = 'received' order by 1, 2
      """)
}

test "no two writers can lose a piece, invent one or move it at the wrong store" {
  set_time_limit(5m)
  status = each("proposed", "approved", "sent")
  writes = writes_while(status)
  (outer, inner) = (each(0..writes.size), each(0..writes.size))
  level = if each(false, true) { db.all_serializable() } else { db.all_read_committed() }
  with_server(() => {
    scenes.propose_clearing_b()
    if status != "proposed" { expect approve_as(admin(), 1).status() == 204 }
    if status == "sent" { expect handle(admin(), 2, "send", 1) == 204 }
    ends = overlap(level, writes[outer], writes[inner])
    expect_pieces_accounted_for()

    // The first of the writes is the usual next step, so refusing both writers won't do.
    if outer == 0 or inner == 0 { expect ends.has(true) }
  })
}

// ## Rows that an older build wrote
// Each distinct list of spells, with how many rows have it. Days are counted from 2027-02-01.
fn saved_spells() -> List<Text> {
  test_db.rows("""
    select count(*) || ' with ' || spells from (
      select (
        select string_agg((start_day - 20850) || '..' || (end_day - 20850), ' ')
        from unnest(spell_starts, spell_ends) spell (start_day, end_day)) as spells
      from stock) shelf
    group by spells order by spells
    """)
    .map(row => row[0] else "some with none")
}

// Two styles at three stores, which is six batches. Each row has the same history. It has to be
// added along with that, and `moving` would add it with only the first movement.
const old_rows: Sql = """
  insert into store (name, parcel_cents, piece_cents, transit_days)
  select number, 800, 50, 2 from generate_series(1, 3) number;
  insert into style (name, colors, sizes, core_sizes, price_cents, leftover_cents, season_ends)
  select number, array['blue'], array['M'], array['M'], 4000, 1000, '2027-12-31'
  from generate_series(1, 2) number;
  with stocked as (
    insert into stock select style.id, store.id, 'blue', 'M', 1, 0, 11, '2027-02-24' from style, store)
  insert into movement (style_id, store_id, color, size, day, kind, change, net_sold, account_id)
  select style.id, store.id, 'blue', 'M', date '2027-02-01' + days,
    case when change > 0 then 'delivery' else 'write_off' end, change, 0, 1
  from style, store,
    (values (20, 2), (23, -1), (0, 2), (3, -2), (4, 1), (5, -1), (7, 1), (7, -1)) moved (days, change)
  """

fn late_delivery() -> List<sql.Statement> {
  [
    moving(Move { store_id: 2, kind: "delivery", change: 1, size: "M", day: "2027-02-16" }),
    "update stock set days_available = 16 where style_id = 1 and store_id = 2",
  ]
}

test "an older build's rows get the spells that the ledger would give them" {
  set_time_limit(5m)
  steps = Migrations.steps
  upgrade = steps.find_where(step => step.statement().with_placeholders().contains("spell_starts"))
    else panic("a step adds them")

  // It wrote them before the upgrade, or while it was still serving afterward.
  test_db.run(main.main, steps[..each(upgrade, steps.size)], inserts: [old_rows], () => {
    expect saved_spells() == ["6 with 0..6 7..8 20..24"]
    record(1, "delivery", "blue M 1", "2027-02-24")
    expect saved_spells() == ["6 with 0..6 7..8 20..24"]

    // Each build records the same late delivery, at a store of its own.
    record(1, "delivery", "blue M 1", "2027-02-16")
    expect outcome_of(late_delivery()) == "saved"
    expect saved_spells() == ["2 with 0..6 7..8 15..24", "4 with 0..6 7..8 20..24"]
  })
}

test "a database from before counts keeps its movements, and takes a piece that's found" {
  steps = Migrations.steps
  upgrade = steps.find_where(step => step.statement().with_placeholders().contains("'found'"))
    else panic("a step allows it")
  test_db.run(main.main, steps[..upgrade], inserts: [old_rows], () => {
    found = Move { store_id: 2, kind: "found", change: 1, size: "M", day: "2027-02-24" }
    expect outcome_of([moving(found)]) == "saved"

    listed = admin().get("/stores/2/styles/1/movements")
    expect listed.int_at("items.size") == 9 and listed.text_at("items.8.kind") == "found"
  })
}

test "the upgrade doesn't overwrite the spells of a row that's written while it waits for it" {
  set_time_limit(5m)
  test_db.run(main.main, Migrations.steps, inserts: [old_rows], () => {
    expect outcome_of([
      "update stock set spell_starts = array[]::int[], spell_ends = array[]::int[]",
    ]) == "saved"

    // The server fills them again as it restarts.
    scenarios.kill()
    expect outcome_of(["delete from st_step where name ~ 'spells_filled|fill_spells'"]) == "saved"
    (is_saved, _) = tasks.all(
      () => commits_after(2s, db.all_serializable(), late_delivery()),
      () => {
        scenarios.wait(1s)
        scenarios.start([])
      },
    )

    expect is_saved and saved_spells() == ["1 with 0..6 7..8 15..24", "5 with 0..6 7..8 20..24"]
  })
}
