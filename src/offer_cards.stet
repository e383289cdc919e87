// Offers as the page shows them.
import server/backend { User }
import ./access { OfferAction }
import ./account { Member }
import ./catalog { ListedSpecies }
import ./lines
import ./offer { Offer }
import ./state { State }

pub data OfferCard {
  key id: Text,
  listed: ListedSpecies,
  giver: Member,
  note: Text,
  bags: Int,
  is_last_tank: Bool,
  allowed: List<OfferAction>,
}

// `to_offer` has the species of which the user may make an offer.
pub data SwapTable { offers: List<OfferCard>, to_offer: List<ListedSpecies> }

// The open offers of species that are down to one tank come first, and otherwise the newest does.
export query all(user: User, db: State) -> SwapTable {
  holdings = lines.holdings(user, db)
  at_risk = Set.of(holdings.filter(it => it.kept_by.size == 1).map(it => copy it.listed.id))
  rows = db.offers.all_by(it => it.open).to_list()
  cards = rows.map(((id, saved)) => card(db, user.id, id, saved, at_risk.has(saved.species_id)))
  SwapTable {
    // A later offer's id sorts after an earlier one's, even if the clock has been set back.
    offers: cards.sorted_by(it => (it.is_last_tank, it.id[..])).reversed(),
    to_offer: catalog.list(user, db)
      .filter(it => { access.offering_refusal(db, user.id, it.id) is none }),
  }
}

fn card(db: State, reader_id: Str, id: Str, saved: Offer, is_last_tank: Bool) -> OfferCard {
  OfferCard {
    id,
    listed: catalog.listed(db, saved.species_id),
    giver: account.member(db, saved.giver_id),
    note: saved.note,
    bags: saved.bags,
    is_last_tank,
    allowed: OfferAction.all.filter(
      action => access.offer_refusal(reader_id, saved, action) is none
    ),
  }
}
