// Offers as the page shows them.
import time { Date }
import server/backend { User }
import ./access { OfferAction, RequestAction }
import ./account { Member }
import ./catalog { ListedSpecies }
import ./keeping
import ./offer { Ending, Offer }
import ./state { State }
import ./tank { MemberId, SpeciesId }

// The first place in the queue is 1.
pub type Turn = queued(place: Int) | reserved | handed_over(Date) | received

pub data RequestCard { key number: Int, asker: Member, turn: Turn, allowed: List<RequestAction> }

pub data OfferCard {
  key id: Text,
  listed: ListedSpecies,
  giver: Member,
  note: Text,
  bags: Int,
  free_bags: Int,
  is_last_tank: Bool,
  requests: List<RequestCard>,
  allowed: List<OfferAction>,
}

// A bag that the user has to hand over, or a hand-over that they have to answer.
pub data Errand { offer_id: Text, listed: ListedSpecies, giver: Member, request: RequestCard }

// Tells the user why one of their requests ended.
pub data NoticeCard {
  offer_id: Text,
  number: Int,
  listed: ListedSpecies,
  giver: Member,
  ending: Ending,
}

// `to_offer` has the species of which the user may make an offer.
pub data SwapTable {
  offers: List<OfferCard>,
  errands: List<Errand>,
  notices: List<NoticeCard>,
  to_offer: List<ListedSpecies>,
}

export query all(user: User, db: State) -> SwapTable {
  claim succeeds and every card in result.offers { is_shown_fairly(card, db) }
  claim succeeds and every id: Text {
    (any card in result.offers { card.id == id }) == (db.offers.row(id)?.is_open == true)
  }

  SwapTable {
    offers: cards_of(db, user.id, db.offers.all_by(it => it.open).to_list()),
    errands: errands_for(db, user.id),
    notices: notices_for(db, user.id),
    to_offer: catalog.list(user, db).filter(it => may_offer(db, user, it.id)),
  }
}

pub data SpeciesOffers { offers: List<OfferCard>, may_offer: Bool }

export query of_species(user: User, db: State, species_id: Text) -> SpeciesOffers {
  claim succeeds and every card in result.offers { is_shown_fairly(card, db) }

  SpeciesOffers {
    offers: cards_of(
      db,
      user.id,
      db.offers.all_by(it => it.open).under(SpeciesId(species_id)).to_list(),
    ),
    may_offer: may_offer(db, user, species_id),
  }
}

fn may_offer(db: State, user: User, species_id: Text) -> Bool {
  access.offering_refusal(db, (SpeciesId(species_id), MemberId(user.id))) is none
}

// Swap's count in the navigation.
export query errand_count(user: User, db: State) -> Int { errands_for(db, user.id).size }

// The card has the offer's own requests, and its bags add up. Nobody queues while a bag is free, or
// is behind someone who asked later.
spec fn is_shown_fairly(card: OfferCard, db: State) -> Bool {
  saved = db.offers.row(card.id) else return false
  card.bags == saved.bags
    and card.requests.size == saved.requests.size
    and card.free_bags >= 0
    and card.free_bags + card.requests.count(it => it.turn is not :queued(_)) == card.bags
    and every at, it in card.requests {
      (it.number, it.asker.id) == (saved.requests[at].number, saved.requests[at].asker_id)
        and (it.turn is not :queued(_) or card.free_bags == 0)
        and every other in card.requests {
          if it.number < other.number { is_not_behind(it.turn, other.turn) }
        }
    }
}

spec fn is_not_behind(earlier: Turn, later: Turn) -> Bool {
  if earlier is :queued(place) { later is :queued(other) and place < other }
}

// The offers of species that are down to one tank come first, and otherwise the newest does. A
// later offer's id sorts after an earlier one's, even if the clock has been set back.
fn cards_of(db: State, reader_id: Str, rows: [(Text, Offer)]) -> List<OfferCard> {
  proved require every row in rows { db.offers.row(row.0) == row.1 }
  claim every it in result { is_shown_fairly(it, db) }
  claim every id: Text {
    (any it in result { it.id == id }) == (any row in rows { row.0 == id })
  }

  offered = Set.of(rows.map(row => copy row.1.species_id)).into_list()
  at_risk =
    offered.filter(species_id => keeping.owners_of_species(db, species_id).kept_by.size == 1)
  cards = rows.map(((id, saved)) => card(db, reader_id, id, saved, at_risk.has(saved.species_id)))
  cards.sorted_by(it => (it.is_last_tank, it.id[..])).reversed()
}

fn card(db: State, reader_id: Str, id: Str, saved: Offer, is_last_tank: Bool) -> OfferCard {
  claim result.id == id and if db.offers.row(id) == saved { is_shown_fairly(result, db) }

  requests = List.filled_by(saved.requests.size, at => request_card(db, reader_id, saved, at))
  proof the_front_has_the_bags(requests, saved.bags)
  OfferCard {
    id,
    listed: catalog.listed(db, saved.species_id),
    giver: account.member(db, saved.giver_id),
    note: saved.note,
    bags: saved.bags,
    free_bags: max(0, saved.bags - saved.requests.size),
    is_last_tank,
    requests,
    allowed: OfferAction.all.filter(
      action => access.offer_refusal(db, reader_id, saved, action) is none
    ),
  }
}

proof fn the_front_has_the_bags(line: [RequestCard], bags: Int) {
  require bags >= 0 and every at, it in line { (it.turn is not :queued(_)) == (at < bags) }
  claim line.count(it => it.turn is not :queued(_)) == min(bags, line.size)

  if line.size > 0 { the_front_has_the_bags(line[..line.size - 1], bags) }
}

fn request_card(db: State, reader_id: Str, saved: Offer, position: Int) -> RequestCard {
  request = saved.requests[position]
  RequestCard {
    number: request.number,
    asker: account.member(db, request.asker_id),
    turn: match request.progress {
      :waiting if saved.has_bag_at(position) => :reserved
      :waiting => :queued(position - saved.bags + 1)
      :handed_over(day) => :handed_over(day)
      :received => :received
    },
    allowed: RequestAction.all.filter(action => {
      access.request_refusal(reader_id, saved, position, action) is none
    }),
  }
}

fn errands_for(db: State, member_id: Str) -> List<Errand> {
  errands_in(db, member_id, db.offers.all_by(it => it.awaiting).to_list(), :answer) + errands_in(
    db,
    member_id,
    db.offers.all_with_key(it => it.giver, member_id).to_list(),
    :hand_over,
  )
}

fn errands_in(
  db: State,
  member_id: Str,
  rows: [(Text, Offer)],
  action: RequestAction,
) -> List<Errand> {
  var errands = List<Errand>()
  for (offer_id, saved) in rows {
    for position in 0..saved.requests.size {
      if access.request_refusal(member_id, saved, position, action) is not none { continue }
      errands.push(Errand {
        offer_id,
        listed: catalog.listed(db, saved.species_id),
        giver: account.member(db, saved.giver_id),
        request: request_card(db, member_id, saved, position),
      })
    }
  }

  errands
}

fn notices_for(db: State, asker_id: Str) -> List<NoticeCard> {
  db.offers.all_by(it => it.awaiting).to_list().flat_map(((offer_id, saved)) => {
    saved.notices.filter(it => it.asker_id == asker_id).map(notice => NoticeCard {
      offer_id,
      number: notice.number,
      listed: catalog.listed(db, saved.species_id),
      giver: account.member(db, saved.giver_id),
      ending: notice.ending,
    })
  })
}
