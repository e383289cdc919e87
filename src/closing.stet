// A step that leaves a member without a species closes their offer of it, so they're asked first.
// The page fetches what the step would close, and passes that back with the step once they agree.
import calls
import server/backend { User }
import ./catalog
import ./keeping
import ./state { State }
import ./tank { MemberId, Report, SpeciesId, TankKey }

// Correcting a brood to another species takes it back from this one.
pub type Retreat = stop | take_back(Report)

// `requests` counts those that would end, which are the reserved and the queued ones.
pub data Closing { species_name: Text, requests: Int }

export query preview(user: User, db: State, species_id: Text, retreat: Retreat) -> Closing? {
  caused_by(db, (SpeciesId(species_id), MemberId(user.id)), retreat)
}

// Refuses a step that would close an offer, unless its giver has agreed to just that. Their page
// may not have heard of the offer yet, or of its latest request.
pub fn check_agreed(db: State, tank: TankKey, retreat: Retreat, agreed: Closing?) {
  if caused_by(db, tank, retreat) is some(closing) and agreed != closing {
    fail calls.invalid(
      "Your offer of {closing.species_name} has just changed, so nothing was done. Try again to see what this would end."
    )
  }
}

fn caused_by(db: State, tank: TankKey, retreat: Retreat) -> Closing? {
  if retreat is :take_back(report) and keeping.has_fish(db, tank, without: report) { return none }
  [saved, ..] = db.offers.all_with_key(it => it.open, tank).values() else return none
  Closing {
    species_name: catalog.listed(db, saved.species_id).species.name,
    requests: saved.requests.count(it => it.progress is :waiting),
  }
}

// A member who didn't keep the species had no open offer of it, as `State.invariants` says.
pub spec fn closes_nothing_unasked(
  before: State,
  after: State,
  tank: TankKey,
  agreed: Closing?,
) -> Bool {
  if agreed is none and keeping.shows_keeping(before, tank) {
    every id: Text { after.offers.row(id) == before.offers.row(id) }
  }
}
