// Broods as the page shows them.
import time { Date }
import server/backend { Now, User }
import ../share/club
import ../share/statuses { Status }
import ./access { Caller }
import ./account { Member }
import ./brood { Brood, Spawning }
import ./catalog { ListedSpecies }
import ./state { State }

pub data BroodCard {
  key id: Text,
  spawning: Spawning,
  listed: ListedSpecies,
  breeder: Member,
  supplier: Member?,
  logged_on: Date,
  days_old: Int,
  status: Status,
}

pub fn card(db: State, caller: Caller, id: Str, saved: Brood) -> BroodCard {
  days_old = time.days_between(saved.spawning.hatched_on, caller.today)
  BroodCard {
    id,
    spawning: saved.spawning,
    listed: catalog.listed(db, saved.spawning.species_id),
    breeder: account.member(db, saved.breeder_id),
    supplier: saved.spawning.supplier_id.map(supplier_id => account.member(db, supplier_id)),
    logged_on: saved.logged_on,
    days_old,
    status: status_of(db, saved, days_old),
  }
}

fn status_of(db: State, saved: Brood, days_old: Int) -> Status {
  match saved.stage {
    :lost => :lost
    :confirmed(_) => :confirmed
    :struck(_, _) => :struck
    _ if db.has_scored(saved.breeder_id, saved.spawning.species_id) => :repeat
    :counted(_) => :waiting
    :growing => if days_old < club.qualifying_days { :growing } else { :ready }
  }
}

// The caller's own broods, oldest first.
export query mine(user: User, now: Now, db: State) -> List<BroodCard> {
  caller = Caller.viewing(user, now)
  rows = db.broods.all_with_key(it => it.breeder, user.id)
  rows.map(row => card(db, caller, row.key(), row.value())).sorted_by(it => -it.days_old)
}
