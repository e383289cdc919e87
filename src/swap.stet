// What members do at the swap table.
import server/backend { Tx }
import ./access { Caller }
import ./keeping
import ./offer { BagCount, Offer, OfferNote }
import ./state { State }
import ./tank { Entry, MemberId, SpeciesId }
import ./tanks

// Returns the new offer's id.
export mutation make_offer(
  edit db: State,
  edit tx: Tx,
  species_id: Text,
  bags: BagCount,
  note: OfferNote,
) -> Text {
  spec tank = (SpeciesId(species_id), MemberId(old tx.user_id))
  claim identical(db, State { ..old db, offers: db.offers })
  claim succeeds
    == ((old db).catalog.has(species_id)
      and keeping.shows_keeping(old db, tank)
      and not (old db).has_open_offer(tank))
  claim if succeeds {
    db.offers.differs_only_at(old db.offers, result)
      and db.offers.row(result) == Offer(tx.user_id, species_id, bags, note)
  }

  caller = Caller.making(db, tx)
  access.permit_offering(db, (SpeciesId(species_id), MemberId(caller.id)))
  id = tx.new_id()
  db.offers.insert(id, Offer(caller.id, species_id, bags, note))
  id
}

export mutation withdraw(edit db: State, edit tx: Tx, offer_id: Text) {
  claim changes_only_the_offer(old db, db, offer_id)

  var saved = access.offer_for(db, Caller.making(db, tx), offer_id, :withdraw)
  saved.close(:withdrawn)
  db.offers.put(offer_id, saved)
}

// Returns the new request's number. Changes are saved one at a time, so of two who ask at once, the
// second is behind the first.
export mutation ask(edit db: State, edit tx: Tx, offer_id: Text) -> Int {
  claim changes_only_the_offer(old db, db, offer_id)

  caller = Caller.making(db, tx)
  var saved = access.offer_for(db, caller, offer_id, :ask)
  number = saved.join(caller.id)
  db.offers.put(offer_id, saved)
  number
}

export mutation cancel(edit db: State, edit tx: Tx, offer_id: Text, number: Int) {
  claim changes_only_the_offer(old db, db, offer_id)

  var saved = access.offer_to_read(db, offer_id)
  saved.leave(access.request_for(Caller.making(db, tx), saved, number, :cancel))
  db.offers.put(offer_id, saved)
}

export mutation turn_down(edit db: State, edit tx: Tx, offer_id: Text, number: Int) {
  claim changes_only_the_offer(old db, db, offer_id)

  var saved = access.offer_to_read(db, offer_id)
  saved.end(access.request_for(Caller.making(db, tx), saved, number, :turn_down), :turned_down)
  db.offers.put(offer_id, saved)
}

export mutation hand_over(edit db: State, edit tx: Tx, offer_id: Text, number: Int) {
  claim changes_only_the_offer(old db, db, offer_id)

  caller = Caller.making(db, tx)
  var saved = access.offer_to_read(db, offer_id)
  saved.hand_over(access.request_for(caller, saved, number, :hand_over), caller.today)
  db.offers.put(offer_id, saved)
}

// "Got them". If the stock is refused then so is this, and the hand-over stays unanswered.
export mutation confirm(edit db: State, edit tx: Tx, offer_id: Text, number: Int) {
  claim identical(db, State { ..old db, offers: db.offers, tanks: db.tanks })
  claim db.offers.differs_only_at(old db.offers, offer_id)
  claim if succeeds { adds_the_bag(old db, db, offer_id, number, tx.user_id) }

  var saved = access.offer_to_read(db, offer_id)
  position = access.request_for(Caller.making(db, tx), saved, number, :answer)
  :handed_over(day) =
    saved.requests[position].progress else panic("only a hand-over may be answered")
  tanks.add_arrival(edit db, edit tx, saved.species_id, saved.giver_id, day)
  saved.receive(position)
  db.offers.put(offer_id, saved)
}

// "Didn't get them".
export mutation deny(edit db: State, edit tx: Tx, offer_id: Text, number: Int) {
  claim changes_only_the_offer(old db, db, offer_id)

  var saved = access.offer_to_read(db, offer_id)
  saved.leave(access.request_for(Caller.making(db, tx), saved, number, :answer))
  db.offers.put(offer_id, saved)
}

// Clears the caller's notice of why a request ended.
export mutation dismiss(edit db: State, edit tx: Tx, offer_id: Text, number: Int) {
  claim changes_only_the_offer(old db, db, offer_id)

  var saved = access.offer_to_read(db, offer_id)
  saved.dismiss(access.notice_for(Caller.making(db, tx), saved, number))
  db.offers.put(offer_id, saved)
}

// Closes a disabled member's offers, and ends their reserved and queued requests.
pub fn send_away(edit db: State, member_id: Text) {
  claim identical(db, State { ..old db, offers: db.offers })
  claim every id: Text {
    is_sent_away((old db).offers.row(id), db.offers.row(id), member_id)
  }

  claim db.offers.count_by(it => it.giver, member_id) == 0

  ids = db.offers.all().keys()
  for done, id in ids {
    invariant every other: Text {
      if ids[..done].has(other) {
        is_sent_away((old db).offers.row(other), db.offers.row(other), member_id)
      } else {
        db.offers.row(other) == (old db).offers.row(other)
      }
    }

    var saved = db.offers.get(id) else panic("this loop removes no offer")
    if saved.part_with(member_id) { db.offers.put(id, saved) }
  }
}

// ## What those claims mean

// No brood changes, so nobody's points do, and no tank changes, so nobody gets stock.
spec fn changes_only_the_offer(before: State, after: State, offer_id: Text) -> Bool {
  identical(after, State { ..before, offers: after.offers })
    and after.offers.differs_only_at(before.offers, offer_id)
}

// The request is the member's own, and had been handed over. All that the tanks gain is their entry
// from the giver, with the day of that hand-over.
spec fn adds_the_bag(
  before: State,
  after: State,
  offer_id: Text,
  number: Int,
  member_id: Text,
) -> Bool {
  was = before.offers.row(offer_id) else return false
  tank = (SpeciesId(was.species_id), MemberId(member_id))
  after.tanks.differs_only_at(before.tanks, tank) and any it in was.requests {
    it.number == number
      and it.asker_id == member_id
      and it.progress is :handed_over(day)
      and every entry: Entry {
        tanks.has_entry(after, tank, entry)
          == (tanks.has_entry(before, tank, entry)
            or entry == Entry { supplier_id: was.giver_id, day })
      }
  }
}

pub spec fn is_sent_away(was: Offer?, now: Offer?, member_id: Text) -> Bool {
  earlier = was else return now is none
  now is some(later) and later.has_parted_with(earlier, member_id)
}
