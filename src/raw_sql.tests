// Helpers for tests that go straight to a scene's database, as another program or a faulty route
// would.
import settings
import sql
import system
import server/db
import server/scenarios { wait }
import server/test_db

// Commits some statements together, and returns why the database refused them, or "saved".
pub fn outcome_of(statements: [sql.Statement]) -> Text {
  with db.Pool = db.new_pool(), db.Db = test_db.of_scene() {
    db.transaction(tx => for statement in statements { _ = tx.execute(statement) }) catch e {
      return "{e.detail()}"
    }
  }

  "saved"
}

// For a race: writes, and commits after a pause, with no second try. Returns whether it could.
pub fn commits_after(pause: Duration, level: db.Isolation, statements: [sql.Statement]) -> Bool {
  url = settings.parse_postgres(system.any_setting(test_db.url)) else panic("that's an address")
  with db.Pool = db.new_pool(), db.Db = db.open(url, level) {
    db.transaction_no_retry(tx => {
      for statement in statements { _ = tx.execute_and_count(statement) }
      wait(pause)
    }) catch _ {
      return false
    }
  }

  true
}

// A movement of one size in blue. Unless it says otherwise, it's on the day that a scene begins.
pub data Move {
  store_id: Int,
  kind: Text,
  change: Int,
  size: Text = "S",
  net_sold: Int = 0,
  day: Text = "2027-03-01",
  style_id: Int = 1,
  transfer_id: Int? = none,
}

// Adds a movement, and keeps its row of stock adding up. It leaves that row's days as they were.
pub fn moving(move: Move) -> sql.Statement {
  """
    with shelf as (
      insert into stock values ({move.style_id}, {move.store_id}, 'blue', {move.size},
        {max(move.change, 0)}, {move.net_sold}, 1, {move.day}::date)
      on conflict (style_id, store_id, color, size) do update
      set on_hand = stock.on_hand + {move.change}, net_sold = stock.net_sold + {move.net_sold})
    insert into movement
      (style_id, store_id, color, size, day, kind, change, net_sold, account_id, transfer_id)
    values ({move.style_id}, {move.store_id}, 'blue', {move.size}, {move.day}::date, {move.kind},
      {move.change}, {move.net_sold}, 1, {move.transfer_id})
    """
}

// Every table's name and rows, including the tables that libraries keep.
fn all_tables() -> List<List<Text?>> {
  test_db.rows("""
    select tablename::text, query_to_xml(format('table %I', tablename), true, false, '')::text
    from pg_tables where schemaname = 'public'
    """)
}

pub fn tables_changed_by(work: fn()) -> Set<Text> {
  before = all_tables()
  work()
  Set.of(all_tables().filter(each => not before.has(each)).filter_map(each => each[0]))
}
