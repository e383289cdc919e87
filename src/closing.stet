// A step that leaves a member without a species closes their offer of it, so they're asked first.
// The page fetches what the step would close, and passes that back with the step once they agree.
import calls
import server/backend { User }
import ./catalog
import ./keeping
import ./offer { Ending, Offer }
import ./state { State }
import ./tank { MemberId, Report, SpeciesId, TankKey }

// Correcting a brood to another species takes it back from this one.
pub type Retreat = stop | take_back(Report)

// `requests` counts those that would end, which are the reserved and the queued ones.
pub data Closing { species_name: Text, requests: Int }

export query preview(user: User, db: State, species_id: Text, retreat: Retreat) -> Closing? {
  caused_by(db, (SpeciesId(species_id), MemberId(user.id)), retreat)
}

// Makes a change that could leave a tank without fish, and then closes its offer if it has.
// `retreat` is none if this change takes nothing away, as when a correction keeps its species.
pub fn change_tank(
  edit db: State,
  tank: TankKey,
  retreat: Retreat?,
  agreed_closing: Closing?,
  change: fn(edit State),
) {
  if retreat is some(step) { check_agreed(db, tank, step, agreed_closing) }
  change(edit db)
  close_unless_kept(edit db, tank)
}

// Refuses a step that would close an offer, unless its giver has agreed to just that. Their page
// may not have heard of the offer yet, or of its latest request.
fn check_agreed(db: State, tank: TankKey, retreat: Retreat, agreed_closing: Closing?) {
  if caused_by(db, tank, retreat) is some(closing) and agreed_closing != closing {
    fail calls.invalid(
      "Your offer of {closing.species_name} has just changed, so nothing was done. Try again to see what this would end."
    )
  }
}

fn caused_by(db: State, tank: TankKey, retreat: Retreat) -> Closing? {
  if retreat is :take_back(report) and keeping.has_fish(db, tank, without: report) { return none }
  [saved, ..] = db.offers.all_with_key(it => it.open, tank).values() else return none
  Closing {
    species_name: catalog.listed(db, saved.species_id).species.name,
    requests: saved.requests.count(it => it.progress is :waiting),
  }
}

fn close_unless_kept(edit db: State, tank: TankKey) {
  claim identical(db, State { ..old db, offers: db.offers })
  claim is_closed_unless_kept(old db, db, tank)
  claim keeping.keeps(db, tank) or not db.has_open_offer(tank)

  if keeping.keeps(db, tank) { return }
  ids = db.offers.all_with_key(it => it.open, tank).keys()
  for done, id in ids {
    invariant every other: Text {
      if ids[..done].has(other) {
        (old db).offers.row(other) is some(was)
          and is_closed(was, db.offers.row(other), :no_longer_kept)
      } else {
        db.offers.row(other) == (old db).offers.row(other)
      }
    }

    _ = db.offers.update(id, saved => saved.close(:no_longer_kept))
  }
}

// ## What the claims mean

// If the tank's owner doesn't keep its species, its open offer has closed. No other has changed.
pub spec fn is_closed_unless_kept(before: State, after: State, tank: TankKey) -> Bool {
  every id: Text {
    if before.offers.row(id) is some(was)
        and was.open_tank() == tank
        and not keeping.shows_keeping(after, tank) {
      is_closed(was, after.offers.row(id), :no_longer_kept)
    } else {
      after.offers.row(id) == before.offers.row(id)
    }
  }
}

spec fn is_closed(was: Offer, now: Offer?, ending: Ending) -> Bool {
  now is some(later) and not later.is_open and later.has_ended(was, none, ending)
}

// A member who didn't keep the species had no open offer of it, as the rulebook says.
pub spec fn closes_nothing_unasked(
  before: State,
  after: State,
  tank: TankKey,
  agreed_closing: Closing?,
) -> Bool {
  if agreed_closing is none and keeping.shows_keeping(before, tank) {
    every id: Text { after.offers.row(id) == before.offers.row(id) }
  }
}
