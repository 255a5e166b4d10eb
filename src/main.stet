// Moves leftover clothing between stores, to complete their runs of sizes. Any number of copies can
// share the database. NOTES.md lists the rules that must always hold.

import cores
import keys
import settings
import system
import server/config
import server/db { Db, Tx }
import server/http
import ./access { Role }
import ./counts
import ./database
import ./forecasts
import ./ledger
import ./markets
import ./parcel_lines
import ./proposal
import ./packing
import ./approval
import ./plans
import ./proposal_views
import ./stock
import ./styles
import ./accounts
import ./stores
import ./trends

// Whichever route takes pieces out of a store for a transfer, they're exactly a parcel that the
// rules accepted from that store, in the same transaction.
claim before ledger.record(_, at, entry) inside db.change {
  if entry.kind is :transfer_out {
    any markets.load(_, _, style, today, _) returned _ {
      entry.style_id == style.id
        and entry.day == today
        and any proposal.accept(_, _) returned accepted {
          any each in accepted.transfers {
            each.from_store_id == at.store_id
              and parcel_lines.is_listed(style.range.value, each.parcel, entry.lines)
          }
        }
    }
  }
}

// No other route can record a piece as found. A count does that by ledger.correct, which
// package.stet keeps for it.
claim before ledger.record(_, _, entry) inside db.change { entry.kind is not :found }

fn add_routes(edit router: http.Router<Text>) {
  stores.add_routes(edit router)
  accounts.add_routes(edit router)
  styles.add_routes(edit router)
  forecasts.add_routes(edit router)
  trends.add_routes(edit router)
  stock.add_routes(edit router)
  counts.add_routes(edit router)
  plans.add_routes(edit router)
  proposal_views.add_routes(edit router)
  approval.add_routes(edit router)
  packing.add_routes(edit router)
  router.health("/healthz", () => true)
}

// HOSTS lists the names that the server answers to, and DATABASE_URL names the database.
pub fn main() {
  system.private_file_modes()  // so that this machine's other users can't read what it saves
  host = settings.host("HOST") else "127.0.0.1"
  port = settings.port("PORT") else 8080
  admin_token = Keys.get("ADMIN_TOKEN") else fail config.invalid("ADMIN_TOKEN", "it isn't set")
  if not keys.has_min_size(admin_token, 16) {
    fail config.invalid("ADMIN_TOKEN", "it's under 16 bytes, so it could be guessed")
  }

  http_config = http.Config { max_body: 256 << 10, staff_role: Int(Role.merchandiser) }

  // Check the settings first, since a migration can't be undone.
  http_config.validate(host)

  // Transactions behave as if they ran one at a time, across all copies of the server. So what a
  // handler has checked is still true when it commits.
  var opened = db.open_from_settings(db.all_serializable())

  // An approval that keeps losing to the tills gets a try alone, but only if its tries are shorter
  // than this. With a curve and a long history, they can take over the usual 2 s.
  opened.max_write_pause = 5s
  opened.migrate<database.Migrations>()

  // Up to four cores serve requests. They share what's created above, and the database's
  // connections. Each has its own copy of anything that's created inside this call.
  cores.each(config.core_count(port), _ => {
    with Db = opened {
      http.serve(
        host,
        port,
        http_config,
        request => access.sign_in(request, admin_token),
        http.json_errors,
        add_routes,
      )
    }
  })
}
