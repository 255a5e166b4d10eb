// A merchandiser has a style planned, which replaces its open proposals.
import error
import json { Json }
import server/db { Tx }
import server/http { Created }
import server/verbs { Verbs }
import ./access { Merchandiser }
import ./calendar
import ./markets
import ./plan_order { Start }
import ./planner
import ./proposal { Accepted }
import ./saved_proposals
import ./styles { Style }

pub fn add_routes(edit router: http.Router<Text>) {
  router.with(http.Options { time_limit: 3m, cpu: 60s }, group => {
    group.change_after("POST /styles/:style_id/plan", make_plan, save_plan)
  })
}

data Plan { start: Start, style: Style, proposals: List<Accepted> }

// The search runs outside any transaction, so it never holds up a till. The stock may change in the
// meantime, as it may until a proposal is approved, and approval applies the rules again.
fn make_plan(
  merchandiser: Merchandiser,
  take _: http.CallKey,
  request: http.Request,
  style_id: Int,
) -> Plan {
  (start, style, market) = db.snapshot(tx => {
    began = plan_order.begin(merchandiser, edit tx, style_id)
    found = error.found(styles.find(edit tx, style_id))
    (began, found, markets.load(merchandiser, edit tx, found, calendar.today()))
  })

  made = request.compute(() => planner.plan(market))
  for store_id in made.refused {
    Log.line(
      "bug: the rules refused the planner's proposal of style {style_id} for store {store_id}"
    )
  }

  Plan { start, style, proposals: made.proposals }
}

data Planned is Json { proposal_ids: List<Int> }

fn save_plan(merchandiser: Merchandiser, edit tx: Tx, plan: Plan) -> Created<Planned> {
  plan_order.become_last(merchandiser, edit tx, plan.style.id, plan.start)
  saved_proposals.supersede_open(merchandiser, edit tx, plan.style.id)
  proposal_ids = saved_proposals.add(merchandiser, edit tx, plan.style, plan.proposals)
  Created(Planned { proposal_ids })
}
