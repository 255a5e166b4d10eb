// Tries each write that moves pieces or proposals under faults. Each has a test of its own, with
// one request and little to set up, so that a run is short enough for every fault to be tried.
import keys
import sql
import tasks
import server/scenarios { TestClient, wait }
import server/test_db
import ./database
import ./main
import ./raw_sql { Move, moving }
import ./scenes { admin, approve_as, broken_runs, handle, plan_shirt, shelf, with_server }

with scenarios
with Keys, keys.KeyChecks = scenes.test_keys()

// Leeds (1) has sold out of medium, and Hull (2) has 6 that don't sell.
fn two_stores() -> List<Sql> {
  [
    """
      insert into store (name, parcel_cents, piece_cents, transit_days)
      values ('Leeds', 800, 50, 2), ('Hull', 800, 50, 2);
      insert into style (name, colors, sizes, core_sizes, price_cents, leftover_cents, season_ends)
      values ('Oxford shirt', array['blue'], array['M', 'XL'], array['M'], 4000, 1000, '2027-12-31')
      """,
    medium(1, "delivery", 10, "2027-02-02"),
    medium(1, "sale", -10, "2027-02-11", net_sold: 10),
    medium(2, "delivery", 6, "2027-02-02"),
    "update stock set days_available = 10, last_day = '2027-02-11' where store_id = 1",
  ]
}

fn medium(store_id: Int, kind: Str, change: Int, day: Str, net_sold: Int = 0) -> Sql {
  moving(Move { store_id, kind, change, size: "M", net_sold, day }).as_sql()
}

// What a plan of those saves. It's quicker than planning, for the write that has the most faults.
const stored_proposal: Sql = """
  insert into proposal (style_id, to_store_id, status) values (1, 1, 'proposed');
  insert into transfer (proposal_id, style_id, from_store_id, to_store_id, status, purpose,
    extra_margin_cents, shipping_cents)
  values (1, 1, 2, 1, 'proposed', 'clear_style', 18000, 1100);
  insert into transfer_line values (1, 0, 'blue', 'M', 6)
  """

fn with_two_stores(inserts: [Sql] = [], scene: fn()) {
  test_db.run(main.main, database.Migrations.steps, inserts: two_stores() + inserts, scene)
}

const plan: Str = "/styles/1/plan"
const approve: Str = "/proposals/1/approve"
const send: Str = "/stores/2/transfers/1/send"
const hull_movements: Str = "/stores/2/styles/1/movements"
const one_sale: Str = `{"kind":"sale","lines":[{"color":"blue","size":"M","quantity":1}]}`

// What Leeds and Hull have, and then each proposal's status with its transfer's and its pieces.
fn saved() -> Text {
  test_db.rows("""
    select concat_ws('; ',
      (select string_agg(on_hand::text, ' and ' order by store_id, size) from stock),
      (select string_agg(concat_ws(' ', proposal.status, transfer.status, quantity), ', ' order by proposal.id)
        from proposal left join transfer on proposal_id = proposal.id
          left join transfer_line on transfer_id = transfer.id))
    """)[0][0]
    else panic("there's stock")
}

// After any fault, the write has happened in full or not at all, and in full if it was
// acknowledged. A retry with its key then succeeds, and it has happened once.
fn happens_once(
  earlier: [Str],
  path: Str,
  status: Int,
  expected: Str,
  body: Str = "",
  inserts: [Sql] = [],
) {
  with_two_stores(inserts, () => {
    for step in earlier { expect admin().post(step, "").status() < 300 }
    (before, client) = (saved(), admin().with_header("idempotency-key", "k"))
    reply = simulate(() => client.post(path, body))
    after = saved()
    expect after == expected or (after == before and not (reply.end is :status(200..=299)))

    // A plan holds its key while it searches. If it then can't reach the database to let the key
    // go, a retry is told to come back until that hold has lapsed.
    if path == plan { wait(30s) }
    expect client.post(path, body).status() == status and saved() == expected
  })
}

test "whatever fails, a sale is recorded once" {
  set_time_limit(5m)
  happens_once([], hull_movements, 204, "0 and 5", one_sale)
}

test "whatever fails, a count's missing and extra pieces are recorded together, once" {
  set_time_limit(5m)
  body =
    `{"lines":[{"color":"blue","size":"M","counted":4},{"color":"blue","size":"XL","counted":1}]}`
  happens_once([], "/stores/2/styles/1/count", 200, "0 and 4 and 1", body)
}

test "whatever fails, a plan replaces the last one once" {
  set_time_limit(5m)
  happens_once([plan], plan, 201, "0 and 6; superseded canceled 6, proposed proposed 6")
}

test "whatever fails, an approval takes its pieces once" {
  set_time_limit(5m)
  happens_once([], approve, 204, "0 and 0; approved approved 6", inserts: [stored_proposal])
}

test "whatever fails, a rejection ends the proposal with its transfers" {
  set_time_limit(5m)
  happens_once([plan], "/proposals/1/reject", 204, "0 and 6; rejected canceled 6")
}

test "whatever fails, a parcel is sent once" {
  set_time_limit(5m)
  happens_once([plan, approve], send, 204, "0 and 0; approved sent 6")
}

test "whatever fails, canceling puts the pieces back once" {
  set_time_limit(5m)
  happens_once([plan, approve], "/stores/2/transfers/1/cancel", 204, "0 and 6; approved canceled 6")
}

test "whatever fails, a receipt shelves the pieces once" {
  set_time_limit(5m)
  happens_once(
    [plan, approve, send],
    "/stores/1/transfers/1/receive",
    204,
    "6 and 0; approved received 6",
  )
}

// ## Faults over several requests
test "whatever fails, an approval and a receipt each move their pieces once" {
  set_time_limit(5m)
  with_server(() => {
    staff = broken_runs()
    _ = plan_shirt()
    (merchandiser, leeds) = (with_key(admin()), with_key(staff[0]))
    simulate(() => {
      _ = approve_as(merchandiser, 1)
      _ = staff[2].post("/stores/3/transfers/2/send", "")
      _ = leeds.post("/stores/1/transfers/2/receive", "")
    })

    expect approve_as(merchandiser, 1).status() == 204
    _ = handle(staff[2], 3, "send", 2)
    expect handle(leeds, 1, "receive", 2) == 204
    expect [shelf(1), shelf(2), shelf(3)]
      == ["blue M 6, blue L 30", "blue S 12, blue M 1, blue L 2", ""]
  })
}

fn with_key(client: TestClient) -> TestClient { client.with_header("idempotency-key", "k") }

// ## Races
// Sends two requests at once, in every order that's tried, and returns their statuses.
fn race(first: (Str, Str), second: (Str, Str)) -> List<Int> {
  simulate(
    only: [],
    () => tasks.map([first, second], ((path, body)) => admin().post(path, body).status()),
  )
}

test "an approval that races a sale or a rejection wins or loses in full" {
  set_time_limit(5m)
  (rival, if_first, if_second) = each(
    (
      (hull_movements, one_sale),
      ([204, 409], "0 and 0; approved approved 6"),
      ([409, 204], "0 and 5; proposed proposed 6"),
    ),
    (
      ("/proposals/1/reject", ""),
      ([204, 409], "0 and 0; approved approved 6"),
      ([409, 204], "0 and 6; rejected canceled 6"),
    ),
  )

  with_two_stores(() => {
    _ = admin().post(plan, "")
    ends = race((approve, ""), rival)
    expect (ends == if_first.0 and saved() == if_first.1)
      or (ends == if_second.0 and saved() == if_second.1)
  })
}

// The search may have read the stock before the approval, and then it proposes the same pieces.
test "a plan that races an approval never has the same pieces sent twice" {
  set_time_limit(5m)
  with_two_stores(() => {
    _ = admin().post(plan, "")
    ends = race((approve, ""), (plan, ""))
    second = admin().post("/proposals/2/approve", "").status()
    expect (ends == [204, 201] and second == 404 and saved() == "0 and 0; approved approved 6")
      or (ends == [204, 201]
        and second == 409
        and saved() == "0 and 0; approved approved 6, proposed proposed 6")
      or (ends == [409, 201]
        and second == 204
        and saved() == "0 and 0; superseded canceled 6, approved approved 6")
  })
}
