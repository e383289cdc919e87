// Broods as the page shows them.
import calls { Seen }
import time { Date }
import server/backend { Now, User }
import ../share/statuses { Status }
import ./access { BroodAction, Caller }
import ./account { Member }
import ./brood { Award, Brood, Spawning }
import ./catalog { ListedSpecies }
import ./state { State }

// What a decision about a brood rests on. The page passes this back as it was shown, and the
// decision is refused if any of it has changed since.
pub data Facts { id: Text, spawning: Spawning, fry: Int? }

pub fn Facts.new(id: Str, saved: Brood) -> Facts {
  Facts { id, spawning: saved.spawning, fry: saved.fry() }
}

pub data Vouch { voucher: Member, day: Date, points: Int, bonus: Int }
pub data SupplierAddedCard { keeper: Member, day: Date }
pub data StrikeCard { keeper: Member, day: Date, reason: Text }

pub data BroodCard {
  key id: Text,
  facts: Facts,
  listed: ListedSpecies,
  breeder: Member,
  supplier: Member?,
  logged_on: Date,
  days_old: Int,
  status: Status,
  vouch: Vouch?,
  supplier_added: SupplierAddedCard?,
  strike: StrikeCard?,
  allowed: List<BroodAction>,
}

pub fn card(db: State, caller: Caller, id: Str, saved: Brood) -> BroodCard {
  claim result.id == id

  BroodCard {
    id,
    facts: Facts(id, saved),
    listed: catalog.listed(db, saved.spawning.species_id),
    breeder: account.member(db, saved.breeder_id),
    supplier: saved.spawning.supplier_id.map(supplier_id => account.member(db, supplier_id)),
    logged_on: saved.logged_on,
    days_old: saved.days_old(caller.today),
    status: status_of(db, saved, caller.today),
    vouch: vouch_of(db, saved),
    supplier_added: supplier_added_of(db, saved),
    strike: strike_of(db, saved),
    allowed: BroodAction.all.filter(action => access.refusal(db, caller, saved, action) is none),
  }
}

pub fn cards_where(db: State, caller: Caller, is_wanted: fn(Brood) -> Bool) -> List<BroodCard> {
  var cards = List<BroodCard>()
  for row in db.broods.all() {
    saved = row.value()
    if is_wanted(saved) { cards.push(card(db, caller, row.key(), saved)) }
  }

  cards
}

fn vouch_of(db: State, saved: Brood) -> Vouch? {
  Award { voucher_id, day, points, bonus, .. } = try saved.award()
  Vouch { voucher: account.member(db, voucher_id), day, points, bonus }
}

fn supplier_added_of(db: State, saved: Brood) -> SupplierAddedCard? {
  added = try saved.award()?.supplier_added
  SupplierAddedCard { keeper: account.member(db, added.keeper_id), day: added.day }
}

fn strike_of(db: State, saved: Brood) -> StrikeCard? {
  :struck(_, strike) = saved.stage else return none
  StrikeCard {
    keeper: account.member(db, strike.keeper_id),
    day: strike.day,
    reason: strike.reason,
  }
}

fn status_of(db: State, saved: Brood, today: Date) -> Status {
  match saved.stage {
    :lost => :lost
    :confirmed(_) => :confirmed
    :struck(_, _) => :struck
    _ if db.has_scored(saved.breeder_id, saved.spawning.species_id) => :repeat
    _ if not db.is_active(saved.breeder_id) => :breeder_left
    :counted(_) => :waiting
    :growing => if saved.is_old_enough(today) { :ready } else { :growing }
  }
}

export query all(user: User, now: Now, db: State) -> List<BroodCard> {
  cards_where(db, Caller.viewing(user, now), _ => true)
}

// The caller's own broods, oldest first.
export query mine(user: User, now: Now, db: State) -> List<BroodCard> {
  caller = Caller.viewing(user, now)
  rows = db.broods.all_with_key(it => it.breeder, user.id)
  rows.map(row => card(db, caller, row.key(), row.value())).sorted_by(it => -it.days_old)
}

// Everyone's broods that need a vouch, oldest first.
export query waiting(user: User, now: Now, db: State) -> List<BroodCard> {
  counted = cards_where(db, Caller.viewing(user, now), saved => saved.stage is :counted(_))
  counted.filter(it => it.status is :waiting).sorted_by(it => -it.days_old)
}

// How many broods are waiting for the user to do something.
pub data Chores { to_count: Int, to_vouch_for: Int }

export query chores(user: User, now: Now, db: State) -> Chores {
  Chores {
    to_count: mine(user, now, db).count(it => it.status is :ready),
    to_vouch_for: waiting(user, now, db).count(it => it.allowed.has(:vouch)),
  }
}

export query one(user: User, now: Now, db: State, id: Text) -> BroodCard {
  card(db, Caller.viewing(user, now), id, access.brood_to_read(db, id))
}

// Returns the brood that the caller saw, if they may do `action` to it and it's still as they saw
// it.
pub fn as_seen(db: State, caller: Caller, seen: Seen<Facts>, action: BroodAction) -> Brood {
  saved = access.brood_for(db, caller, seen.value.id, action)
  seen.check_unchanged(Facts(seen.value.id, saved))
  saved
}
