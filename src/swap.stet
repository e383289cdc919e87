// What members do at the swap table.
import server/backend { Tx }
import ./access { Caller }
import ./offer { BagCount, Offer, OfferNote }
import ./state { State }

// Returns the new offer's id.
export mutation make_offer(
  edit db: State,
  edit tx: Tx,
  species_id: Text,
  bags: BagCount,
  note: OfferNote,
) -> Text {
  caller = Caller.making(db, tx)
  access.permit_offering(db, caller.id, species_id)
  id = tx.new_id()
  db.offers.insert(id, Offer { giver_id: caller.id, species_id, bags, note })
  id
}

export mutation withdraw(edit db: State, edit tx: Tx, offer_id: Text) {
  var saved = access.offer_for(db, Caller.making(db, tx), offer_id, :withdraw)
  saved.close()
  db.offers.put(offer_id, saved)
}
