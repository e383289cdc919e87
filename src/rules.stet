// The club's rules about broods, stock and names, which rulebook.stet applies.
// They're written apart from the mutations' checks, so that a slip in one is caught by the other.
import time
import server/saved_state { Tx }
import ../share/club
import ./brood { Award, Brood, Spawning, SupplierAdded }
import ./calendar
import ./names
import ./quotas
import ./roles
import ./state { State }
import ./tank { TankKey, owner_of }

// ## What's true of every brood

// No brood comes to break the rule. A release tests every saved brood as new when it starts, so
// none ever does. A proof can't assume that of a confirmed brood that's gaining a supplier.
pub fn is_kept_by_each_brood(before: State, after: State, rule: fn(Brood) -> Bool) -> Bool {
  after.broods.all_changes(before.broods, (_, was, now) => {
    rule(now else return true) or (was is some(previous) and not rule(previous))
  })
}

pub fn is_vouched_impartially(brood: Brood) -> Bool {
  // However points are shared out, none of them go to whoever vouched.
  claim if result and brood.award() is some(given) {
    brood.points_for(given.voucher_id) == 0 and brood.bonus_for(given.voucher_id) == 0
  }

  :confirmed(award) = brood.stage else return true
  award.voucher_id != brood.breeder_id and brood.spawning.supplier_id != award.voucher_id
}

pub fn was_old_enough(brood: Brood) -> Bool {
  :confirmed(award) = brood.stage else return true
  time.days_between(brood.spawning.hatched_on, award.day) >= club.qualifying_days
}

pub fn is_each_scored_once(before: State, after: State) -> Bool {
  after.broods.all_new_values(
    before.broods,
    brood => brood.scores_for(),
    score => {
      after.broods.count_by(it => it.score, score else return true) <= 1
    },
  )
}

// ## How a brood may change
// `was` is none for a brood that's being added, and `now` for one that's being removed.

pub fn is_each_changed_by_its_breeder(before: State, after: State, tx: Tx) -> Bool {
  after.broods.all_changes(before.broods, (_, was, now) => {
    if was?.award() is not none or now?.award() is not none { return true }
    (was is none or was?.breeder_id == tx.user_id)
      and (now is none or now?.breeder_id == tx.user_id)
  })
}

pub fn is_each_awarded_by_a_vouch(before: State, after: State, tx: Tx) -> Bool {
  after.broods.all_changes(before.broods, (_, was, now) => {
    brood = now else return true
    award = brood.award() else return true
    previous = was else return false
    if previous.award() is not none { return true }

    listed = before.catalog.get(brood.spawning.species_id) else return false
    previous.stage == :counted(award.fry)
      and brood == Brood { ..previous, stage: :confirmed(award) }
      and award.voucher_id == tx.user_id
      and award.day == calendar.today(tx.now)
      and award.points == listed.grade.points
      and award.bonus == listed.grade.bonus
      and award.supplier_added is none
  })
}

pub fn is_each_confirmed_for_a_member(before: State, after: State) -> Bool {
  after.broods.all_changes(
    before.broods,
    (_, was, now) => is_confirmed_only_for_a_member(was, now, after),
  )
}

pub fn is_confirmed_only_for_a_member(was: Brood?, now: Brood?, after: State) -> Bool {
  brood = now else return true
  brood.award() is none
    or was?.award() is not none
    or after.profiles.get(brood.breeder_id)?.has_left != true
}

pub fn is_each_numbered_in_turn(before: State, after: State) -> Bool {
  if after.last_vouch_number < before.last_vouch_number { return false }
  after.broods.all_changes(before.broods, (_, was, now) => {
    award = now?.award() else return true
    was?.award() is not none or before.last_vouch_number < award.number <= after.last_vouch_number
  })
}

pub fn is_each_award_left_to_a_keeper(before: State, after: State, tx: Tx) -> Bool {
  after.broods.all_changes(before.broods, (_, was, now) => {
    previous = was else return true
    award = previous.award() else return true
    brood = now else return false
    previous.stage is :confirmed(_)
      and roles.is_keeper(tx.role)
      and (is_only_struck(previous, award, brood, tx)
        or has_only_gained_a_supplier(previous, award, brood, tx))
  })
}

fn is_only_struck(previous: Brood, award: Award, brood: Brood, tx: Tx) -> Bool {
  :struck(_, strike) = brood.stage else return false
  brood == Brood { ..previous, stage: :struck(award, strike) } and strike.keeper_id == tx.user_id
}

// It has gained a supplier, and says who added them today. Without those, it's just as it was.
fn has_only_gained_a_supplier(previous: Brood, award: Award, brood: Brood, tx: Tx) -> Bool {
  supplier_added = SupplierAdded { keeper_id: tx.user_id, day: calendar.today(tx.now) }
  unsupplied = Spawning { ..brood.spawning, supplier_id: none }
  brood.spawning.supplier_id is not none
    and brood.stage == :confirmed(Award { ..award, supplier_added })
    and previous == Brood { ..brood, spawning: unsupplied, stage: :confirmed(award) }
}

// ## How a member's stock may change

pub fn is_each_tank_changed_by_its_owner(before: State, after: State, tx: Tx) -> Bool {
  after.tanks.all_changes(before.tanks, (key, _, _) => owner_of(key) == tx.user_id)
}

// A change that loses an entry loses no other, and puts nothing in its place.
pub fn is_stock_kept_unless_removed(before: State, after: State) -> Bool {
  after.tanks.all_changes(before.tanks, (_, was, now) => {
    earlier = was?.entries else []
    later = now?.entries else []
    lost = earlier.first_where(entry => not later.has(entry)) else return true
    earlier.all(entry => entry == lost or later.has(entry))
      and later.all(entry => earlier.has(entry))
  })
}

// An entry that's already saved may have any day.
pub fn is_new_stock_since_1950(before: State, after: State) -> Bool {
  after.tanks.all_changes(before.tanks, (_, was, now) => {
    earlier = was?.entries else []
    later = now?.entries else []
    later.all(entry => entry.day.year >= 1950 or earlier.has(entry))
  })
}

pub spec fn has_no_entry_twice(db: State) -> Bool {
  every key: TankKey {
    if db.tanks.row(key) is some(tank) {
      every later in 0..tank.entries.size {
        every earlier in 0..later { tank.entries[earlier] != tank.entries[later] }
      }
    }
  }
}

pub proof fn begins_with_no_entry_twice() { claim has_no_entry_twice(State {}) }

// ## How much one member may add

// A tank that's already overfull may stay so. A new brood counts against today.
pub fn is_within_the_quotas(before: State, after: State, tx: Tx) -> Bool {
  few_entries = after.tanks.all_changes(before.tanks, (_, was, now) => {
    (now?.entries.size else 0) <= max(quotas.entries_in_a_tank, was?.entries.size else 0)
  })

  few_broods = after.broods.all_new_values(
    before.broods,
    saved => (saved.breeder_id, saved.logged_on),
    key => key.1 == calendar.today(tx.now)
      and after.broods.count_by(it => it.logged, key) <= quotas.broods_a_day,
  )

  few_entries and few_broods
}

// ## How profiles and the species list may change

pub fn are_profiles_changed_by_right(before: State, after: State, tx: Tx) -> Bool {
  after.profiles.all_changes(before.profiles, (id, _, _) => id == tx.user_id)
    or roles.is_keeper(tx.role)
}

pub fn is_nobody_else_renamed(before: State, after: State, tx: Tx) -> Bool {
  after.profiles.all_changes(before.profiles, (id, was, now) => {
    earlier = was else return true
    later = now else return true
    id == tx.user_id or names.key_of(earlier.name) == names.key_of(later.name)
  })
}

pub fn is_each_new_name_free(before: State, after: State) -> Bool {
  was = before.profiles
  now = after.profiles
  now.all_new_values(
    was,
    profile => names.key_of(profile.name),
    key => now.count_by(it => it.name, key) <= max(1, was.count_by(it => it.name, key)),
  )
}

pub fn is_the_list_changed_by_a_keeper(before: State, after: State, tx: Tx) -> Bool {
  after.catalog.all_changes(before.catalog, (_, _, _) => false) or roles.is_keeper(tx.role)
}

pub fn is_each_listed_once(before: State, after: State) -> Bool {
  was = before.catalog
  now = after.catalog
  own_names = now.all_new_values(
    was,
    listed => names.key_of(listed.name),
    key => now.count_by(it => it.name, key) <= max(1, was.count_by(it => it.name, key)),
  )

  own_names
    and now.all_new_values(
      was,
      listed => names.key_of(listed.latin_name),
      key => now.count_by(it => it.latin_name, key)
        <= max(1, was.count_by(it => it.latin_name, key)),
    )
}
