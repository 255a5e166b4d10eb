// A merchandiser has a style planned, and reads the proposals.
import error
import format
import json { Json }
import sql { Row }
import server/db { Page, Tx }
import server/http { Created }
import server/owned
import server/row
import server/verbs { Verbs }
import ./access { Merchandiser }
import ./ledger { Line }
import ./markets
import ./parcel_lines
import ./parcels
import ./planner
import ./proposal { Accepted, Purpose }
import ./styles { Style }

pub fn add_routes(edit router: http.Router<Text>) {
  router.with(http.Options { time_limit: 3m, cpu: 60s }, group => {
    group.change_after("POST /styles/:style_id/plan", make_plan, save_plan)
  })

  router.query("GET /proposals", list_proposals)
  router.query("GET /proposals/:id", show_proposal)
}

pub type Status = proposed | approved | rejected | superseded
pub Status is Json
pub Status is Row

// When a plan began, and when the style's last saved plan had, as it then stood. Both are by the
// database's clock, since the servers' clocks can differ.
data Start is Row { began_at: Moment, last_began_at: Moment? }

data Plan { start: Start, style: Style, proposals: List<Accepted> }

// The search runs outside any transaction, so it never holds up a till. The stock may change in the
// meantime, as it may until a proposal is approved, and approval applies the rules again.
fn make_plan(
  merchandiser: Merchandiser,
  take _: http.CallKey,
  request: http.Request,
  style_id: Int,
) -> Plan {
  (start, style, market) = db.snapshot(tx => {
    began = row.required(tx.one<Start>("""
      select now() as began_at,
        (select began_at from {access.last_plans(merchandiser)} where style_id = {style_id}) as last_began_at
      """))

    found = error.found(styles.find(edit tx, style_id))
    (began, found, markets.load(merchandiser, edit tx, found, ledger.today()))
  })

  made = request.compute(() => planner.plan(market))
  for store_id in made.refused {
    Log.line(
      "bug: the rules refused the planner's proposal of style {style_id} for store {store_id}"
    )
  }

  Plan { start, style, proposals: made.proposals }
}

// Makes this the style's last plan, or fails if one that began later has been saved. One that was
// saved before this began is older whatever its time, since a clock can be put back.
fn become_last_plan(merchandiser: Merchandiser, edit tx: Tx, style_id: Int, start: Start) {
  _ = tx.execute_one<Int>("""
    insert into {access.last_plans(merchandiser)} (style_id, began_at)
    values ({style_id}, {start.began_at})
    on conflict (style_id) do update set began_at = excluded.began_at
    where last_plan.began_at <= excluded.began_at or last_plan.began_at = {start.last_began_at}
    returning style_id
    """)
    else fail error.conflict("A newer plan of that style has been saved.", code: "newer_plan")
}

data Planned is Json { proposal_ids: List<Int> }
data NewLine is Row { transfer_id: Int, position: Int, line: Line }

fn save_plan(merchandiser: Merchandiser, edit tx: Tx, plan: Plan) -> Created<Planned> {
  (proposals, transfers) = (access.all_proposals(merchandiser), access.all_transfers(merchandiser))
  style_id = plan.style.id
  become_last_plan(merchandiser, edit tx, style_id, plan.start)
  tx.execute(
    "update {proposals} set status = 'superseded' where style_id = {style_id} and status = 'proposed'"
  )
  tx.execute(
    "update {transfers} set status = 'canceled' where style_id = {style_id} and status = 'proposed'"
  )

  var proposal_ids = List<Int>(), lines = List<NewLine>()
  for accepted in plan.proposals {
    proposal_id = row.required(tx.execute_one<Int>("""
      insert into {proposals} (style_id, to_store_id, status)
      values ({style_id}, {accepted.to_store_id}, 'proposed') returning id
      """))

    proposal_ids.push(proposal_id)
    for each in accepted.transfers {
      transfer_id = row.required(tx.execute_one<Int>("""
        insert into {transfers} (proposal_id, style_id, from_store_id, to_store_id, status, purpose,
          extra_margin_cents, shipping_cents)
        values ({proposal_id}, {style_id}, {each.from_store_id}, {accepted.to_store_id}, 'proposed',
          {each.purpose}, {each.estimate.extra_margin_cents}, {each.estimate.shipping_cents})
        returning id
        """))

      for position, line in parcel_lines.from_parcel(plan.style.range.value, each.parcel) {
        lines.push(NewLine { transfer_id, position, line })
      }
    }
  }

  _ = tx.insert_all(access.all_lines(merchandiser), lines)
  Created(Planned { proposal_ids })
}

pub data ProposalRow is Json, Row { id: Int, style_id: Int, to_store_id: Int, status: Status }

pub data TransferRow is Json, Row {
  id: Int,
  proposal_id: Int,
  from_store_id: Int,
  status: parcels.Status,
  purpose: Purpose,
  extra_margin_cents: Int,
  shipping_cents: Int,
}

pub data TransferView is Json { row: format.Flat<TransferRow>, lines: List<Line> }
data ProposalView is Json { row: format.Flat<ProposalRow>, transfers: List<TransferView> }

// The transfers are in the order in which they were planned, which their margins depend on.
pub fn transfers_of(
  merchandiser: Merchandiser,
  edit tx: Tx,
  proposal_id: Int,
) -> List<TransferView> {
  transfers = access.all_transfers(merchandiser)
  rows =
    tx.all<TransferRow>("select * from {transfers} where proposal_id = {proposal_id} order by id")
  lines = parcels.lines_by_id(edit tx, access.shipments(transfers), rows.map(each => each.id))
  rows.map(each => TransferView {
    row: format.Flat { value: each },
    lines: lines.get(each.id) else panic("a transfer has lines"),
  })
}

fn view(merchandiser: Merchandiser, edit tx: Tx, found: ProposalRow) -> ProposalView {
  ProposalView {
    row: format.Flat { value: found },
    transfers: transfers_of(merchandiser, edit tx, found.id),
  }
}

data Filter is http.Query { style_id: Int? = none, status: Status? = none }

// A proposal can have 2,000 lines, so its pages are short.
fn list_proposals(
  merchandiser: Merchandiser,
  edit tx: Tx,
  filter: Filter,
  paging: owned.Wanted<20>,
) -> Page<ProposalView> {
  var rows = access.all_proposals(merchandiser)
  if filter.style_id is some(style_id) { rows = rows.where("style_id = {style_id}") }
  if filter.status is some(status) { rows = rows.where("status = {status}") }
  page = tx.page<ProposalRow>(rows, "id", paging.page())
  Page { items: page.items.map(each => view(merchandiser, edit tx, each)), next: page.next }
}

fn show_proposal(merchandiser: Merchandiser, edit tx: Tx, id: Int) -> ProposalView {
  found = error.found(tx.find<ProposalRow>(access.all_proposals(merchandiser), id))
  view(merchandiser, edit tx, found)
}
