// Offers as the page shows them.
import server/backend { User }
import ./access { OfferAction, RequestAction }
import ./account { Member }
import ./catalog { ListedSpecies }
import ./lines
import ./offer { Ending, Offer }
import ./state { State }

// The first place in the queue is 1.
pub type Turn = queued(place: Int) | reserved

pub data RequestCard { key number: Int, asker: Member, turn: Turn, allowed: List<RequestAction> }

pub data OfferCard {
  key id: Text,
  listed: ListedSpecies,
  giver: Member,
  note: Text,
  bags: Int,
  free_bags: Int,
  is_last_tank: Bool,
  requests: List<RequestCard>,
  allowed: List<OfferAction>,
}

// Tells the user why one of their requests ended.
pub data NoticeCard {
  offer_id: Text,
  number: Int,
  listed: ListedSpecies,
  giver: Member,
  ending: Ending,
}

// `to_offer` has the species of which the user may make an offer.
pub data SwapTable {
  offers: List<OfferCard>,
  notices: List<NoticeCard>,
  to_offer: List<ListedSpecies>,
}

// The open offers of species that are down to one tank come first, and otherwise the newest does.
export query all(user: User, db: State) -> SwapTable {
  holdings = lines.holdings(user, db)
  at_risk = Set.of(holdings.filter(it => it.kept_by.size == 1).map(it => copy it.listed.id))
  rows = db.offers.all_by(it => it.open).to_list()
  cards = rows.map(((id, saved)) => card(db, user.id, id, saved, at_risk.has(saved.species_id)))
  SwapTable {
    // A later offer's id sorts after an earlier one's, even if the clock has been set back.
    offers: cards.sorted_by(it => (it.is_last_tank, it.id[..])).reversed(),
    notices: notices_for(db, user.id),
    to_offer: catalog.list(user, db)
      .filter(it => { access.offering_refusal(db, user.id, it.id) is none }),
  }
}

fn card(db: State, reader_id: Str, id: Str, saved: Offer, is_last_tank: Bool) -> OfferCard {
  OfferCard {
    id,
    listed: catalog.listed(db, saved.species_id),
    giver: account.member(db, saved.giver_id),
    note: saved.note,
    bags: saved.bags,
    free_bags: max(0, saved.bags - saved.requests.size),
    is_last_tank,
    requests: List.filled_by(saved.requests.size, at => request_card(db, reader_id, saved, at)),
    allowed: OfferAction.all.filter(
      action => access.offer_refusal(db, reader_id, saved, action) is none
    ),
  }
}

fn request_card(db: State, reader_id: Str, saved: Offer, position: Int) -> RequestCard {
  request = saved.requests[position]
  RequestCard {
    number: request.number,
    asker: account.member(db, request.asker_id),
    turn: if saved.has_bag_at(position) { :reserved } else { :queued(position - saved.bags + 1) },
    allowed: RequestAction.all.filter(action => {
      access.request_refusal(reader_id, saved, position, action) is none
    }),
  }
}

fn notices_for(db: State, asker_id: Str) -> List<NoticeCard> {
  db.offers.all_by(it => it.awaiting).to_list().flat_map(((offer_id, saved)) => {
    saved.notices.filter(it => it.asker_id == asker_id).map(notice => NoticeCard {
      offer_id,
      number: notice.number,
      listed: catalog.listed(db, saved.species_id),
      giver: account.member(db, saved.giver_id),
      ending: notice.ending,
    })
  })
}
