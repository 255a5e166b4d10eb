// A merchandiser approves a proposal or rejects it.
import error
import time { Date }
import server/db { Tx }
import server/http
import server/verbs { Verbs }
import ./access { Merchandiser }
import ./calendar
import ./ledger { Entry }
import ./markets
import ./parcel_lines
import ./proposal { Accepted, Proposal, Transfer }
import ./saved_proposals { SavedProposal, SavedTransfer, Status }
import ./styles { Style }
import ./transfer

pub fn add_routes(edit router: http.Router<Text>) {
  // An approval works out the demand at up to 11 stores, and records up to 2,000 lines.
  router.with(http.Options { cpu: 2s }, group => {
    group.change("POST /proposals/:id/approve", approve)
  })

  router.change("POST /proposals/:id/reject", reject)
}

// The pieces leave the donors' stock in the same transaction that checks the rules, so no sale can
// come between the two.
fn approve(merchandiser: Merchandiser, edit tx: Tx, id: Int) {
  claim before ledger.record(_, _, _) { accept_today(_, _, _, _, _, _) returned _ }

  // Each transfer does today what the merchandiser was shown that it would.
  claim if succeeds {
    any saved_proposals.transfers_of(_, _, proposal_id) returned shown {
      proposal_id == id and any accept_today returned judged {
        judged.transfers.size == shown.size
          and every at, each in judged.transfers { each.purpose == shown[at].purpose }
      }
    }
  }

  found = decide(merchandiser, edit tx, id, :approved)
  stored = saved_proposals.transfers_of(merchandiser, edit tx, id)
  style = styles.find(edit tx, found.style_id) else panic("a proposal's style is a foreign key")
  today = calendar.today()
  accepted = accept_today(merchandiser, edit tx, style, today, found, stored)
  for at, each in accepted.transfers {
    transfer_id = stored[at].id
    tx.must_change("""
      update {access.all_transfers(merchandiser)}
      set status = 'approved', extra_margin_cents = {each.estimate.extra_margin_cents},
        shipping_cents = {each.estimate.shipping_cents}
      where id = {transfer_id}
      """)

    ledger.record(edit tx, access.acting_for(merchandiser, each.from_store_id), Entry {
      style_id: style.id,
      kind: :transfer_out,
      day: today,
      lines: parcel_lines.from_parcel(style.range.value, each.parcel),
      transfer_id,
    })
  }

  // This is last, since the ledger's refusals come first too. Failing undoes the rest.
  if accepted.transfers.map(each => each.purpose) != stored.map(each => each.purpose) {
    fail outdated("A transfer's purpose would no longer be the one proposed.", "purpose_changed")
  }
}

fn reject(merchandiser: Merchandiser, edit tx: Tx, id: Int) {
  _ = decide(merchandiser, edit tx, id, :rejected)
  tx.execute(
    "update {access.all_transfers(merchandiser)} set status = 'canceled' where proposal_id = {id}"
  )
}

fn decide(merchandiser: Merchandiser, edit tx: Tx, id: Int, status: Status) -> SavedProposal {
  proposals = access.all_proposals(merchandiser)
  found = error.found(tx.find<SavedProposal>(proposals, id))
  if found.status is not :proposed {
    fail error.conflict("That proposal has been {found.status}.", code: "already_decided")
  }

  tx.save(proposals, found, SavedProposal { ..found, status })
  found
}

// Applies the rules to the stock, demand, prices and shipping costs as they are now.
fn accept_today(
  merchandiser: Merchandiser,
  edit tx: Tx,
  style: Style,
  today: Date,
  found: SavedProposal,
  stored: [SavedTransfer],
) -> Accepted {
  claim if succeeds {
    last proposal.accept returned accepted and identical(result, accepted)
  }

  // The rules are given the market just as it was read, and the stores and lines that were stored.
  claim before proposal.accept(market, asked) {
    (last markets.load returned loaded and identical(loaded, market))
      and asked.receiver < market.shops.size
      and market.shops[asked.receiver].store_id == found.to_store_id
      and asked.transfers.size == stored.size
      and every at, each in asked.transfers {
        each.donor < market.shops.size
          and market.shops[each.donor].store_id == stored[at].from_store_id
          and parcel_lines.is_listed(style.range.value, each.parcel, stored[at].lines)
      }
  }

  // The longer this takes, the likelier it is to lose to the tills, so it reads only its own
  // stores.
  store_ids = stored.map(each => each.from_store_id) + [found.to_store_id]
  var market = markets.load(merchandiser, edit tx, style, today, only: store_ids)
  transfers = stored.map(each => Transfer {
    donor: markets.position_of(market, each.from_store_id),
    parcel: parcel_lines.to_parcel(style.range.value, each.lines),
  })

  receiver = markets.position_of(market, found.to_store_id)
  proposal.accept(edit market, Proposal { receiver, transfers }) catch refusal {
    fail match refusal {
      proposal.Refusal(:cannot_receive) =>
        outdated("The receiver no longer carries the style.", "cannot_receive")
      transfer.Refusal(:not_in_stock) =>
        outdated("A donor no longer has the pieces.", "not_in_stock")
      transfer.Refusal(:breaks_core_sizes) =>
        outdated("A donor would lose a core size.", "breaks_core_sizes")
      transfer.Refusal(:does_not_pay) => outdated("A transfer no longer pays.", "does_not_pay")
      proposal.Refusal(:store_is_busy) =>
        outdated("A store has another transfer under way.", "store_is_busy")
      proposal.Refusal(:completes_nothing) =>
        outdated("A transfer no longer completes a set.", "completes_nothing")
    }
  }
}

fn outdated(reason: error.Sentence, code: error.Sentence) -> error.Error {
  error.conflict("{reason} Plan the style again.", code: code)
}
