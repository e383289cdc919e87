// What members do at the swap table.
import server/backend { Tx }
import ./access { Caller }
import ./offer { BagCount, Offer, OfferNote }
import ./state { State }

// Returns the new offer's id.
export mutation make_offer(
  edit db: State,
  edit tx: Tx,
  species_id: Text,
  bags: BagCount,
  note: OfferNote,
) -> Text {
  caller = Caller.making(db, tx)
  access.permit_offering(db, caller.id, species_id)
  id = tx.new_id()
  db.offers.insert(id, Offer { giver_id: caller.id, species_id, bags, note })
  id
}

export mutation withdraw(edit db: State, edit tx: Tx, offer_id: Text) {
  var saved = access.offer_for(db, Caller.making(db, tx), offer_id, :withdraw)
  saved.close()
  db.offers.put(offer_id, saved)
}

// ## What other changes do to the table

// Each change that can leave a member without a species calls this afterward.
pub fn close_unless_kept(edit db: State, species_id: Text, member_id: Text) {
  if db.keeps(species_id, member_id) { return }
  for id in db.offers.all_with_key(it => it.open, (species_id, member_id)).keys() {
    _ = db.offers.update(id, saved => saved.close())
  }
}

// For a member who has been disabled.
pub fn send_away(edit db: State, member_id: Text) {
  for (id, saved) in db.offers.all_by(it => it.open).to_list() {
    if saved.giver_id == member_id { _ = db.offers.update(id, row => row.close()) }
  }
}
