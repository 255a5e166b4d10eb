// A merchandiser reads the proposals.
import error
import format
import json { Json }
import server/db { Page, Tx }
import server/http
import server/owned
import server/verbs { Verbs }
import ./access { Merchandiser }
import ./saved_proposals { SavedProposal, SavedTransfer, Status }

pub fn add_routes(edit router: http.Router<Text>) {
  router.query("GET /proposals", list_proposals)
  router.query("GET /proposals/:id", show_proposal)
}

data ProposalView is Json { proposal: format.Flat<SavedProposal>, transfers: List<SavedTransfer> }

fn view(merchandiser: Merchandiser, edit tx: Tx, found: SavedProposal) -> ProposalView {
  ProposalView {
    proposal: format.Flat { value: found },
    transfers: saved_proposals.transfers_of(merchandiser, edit tx, found.id),
  }
}

data Filter is http.Query { style_id: Int? = none, status: Status? = none }

// A proposal can have 2,000 lines, so its pages are short.
fn list_proposals(
  merchandiser: Merchandiser,
  edit tx: Tx,
  filter: Filter,
  paging: owned.Wanted<20>,
) -> Page<ProposalView> {
  var rows = access.all_proposals(merchandiser)
  if filter.style_id is some(style_id) { rows = rows.where("style_id = {style_id}") }
  if filter.status is some(status) { rows = rows.where("status = {status}") }
  page = tx.page<SavedProposal>(rows, "id", paging.page())
  Page { items: page.items.map(each => view(merchandiser, edit tx, each)), next: page.next }
}

fn show_proposal(merchandiser: Merchandiser, edit tx: Tx, id: Int) -> ProposalView {
  found = error.found(tx.find<SavedProposal>(access.all_proposals(merchandiser), id))
  view(merchandiser, edit tx, found)
}
