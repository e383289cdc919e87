// Each member and species that a brood, a tank or an offer names has to exist, since the screens
// look them up.
import ./brood { Brood }
import ./offer { Offer }
import ./state { State }
import ./tank { Tank, TankKey, owner_of, species_of }

pub spec fn are_whole(db: State) -> Bool {
  are_broods_whole(db) and are_tanks_whole(db) and are_offers_whole(db)
}

pub spec fn are_broods_whole(db: State) -> Bool {
  every id: Text {
    if db.broods.row(id) is some(saved) { is_brood_whole(db, saved) }
  }
}

pub spec fn are_tanks_whole(db: State) -> Bool {
  every key: TankKey {
    if db.tanks.row(key) is some(saved) { is_tank_whole(db, key, saved) }
  }
}

pub spec fn are_offers_whole(db: State) -> Bool {
  every id: Text {
    if db.offers.row(id) is some(saved) { is_offer_whole(db, saved) }
  }
}

pub proof fn begin_whole() { claim are_whole(State {}) }

pub spec fn is_brood_whole(db: State, saved: Brood) -> Bool {
  db.catalog.has(saved.spawning.species_id)
    and db.profiles.has(saved.breeder_id)
    and is_none_or_member(db, saved.spawning.supplier_id)
    and (if saved.stage is :confirmed(award) | :struck(award, _) {
      db.profiles.has(award.voucher_id) and is_none_or_member(db, award.supplier_added?.keeper_id)
    })
    and (if saved.stage is :struck(_, strike) { db.profiles.has(strike.keeper_id) })
}

spec fn is_tank_whole(db: State, key: TankKey, tank: Tank) -> Bool {
  db.catalog.has(species_of(key))
    and db.profiles.has(owner_of(key))
    and every entry in tank.entries { is_none_or_member(db, entry.supplier_id) }
}

pub spec fn is_offer_whole(db: State, saved: Offer) -> Bool {
  db.catalog.has(saved.species_id)
    and db.profiles.has(saved.giver_id)
    and every request in saved.requests { db.profiles.has(request.asker_id) }
}

// ## Testing just the references that a change adds or breaks

pub fn are_new_broods_whole(before: State, after: State) -> Bool {
  after.broods.all_changes(
    before.broods,
    (_, was, now) => are_new_names_whole(after, was, now else return true),
  )
}

fn are_new_names_whole(db: State, was: Brood?, saved: Brood) -> Bool {
  claim if is_brood_whole(db, saved) { result }
  claim if result and (if was is some(earlier) { is_brood_whole(db, earlier) }) {
    is_brood_whole(db, saved)
  }

  (was?.spawning.species_id == saved.spawning.species_id
      or db.catalog.has(saved.spawning.species_id))
    and (was?.breeder_id == saved.breeder_id or db.profiles.has(saved.breeder_id))
    and is_same_or_member(db, was, saved, supplier_of)
    and is_same_or_member(db, was, saved, voucher_of)
    and is_same_or_member(db, was, saved, striker_of)
    and is_same_or_member(db, was, saved, supplier_adder_of)
}

fn is_same_or_member(db: State, was: Brood?, saved: Brood, named: fn(Brood) -> Text?) -> Bool {
  (was is some(earlier) and named(earlier) == named(saved)) or is_none_or_member(db, named(saved))
}

pub fn are_new_tanks_whole(before: State, after: State) -> Bool {
  State { profiles, catalog, tanks, .. } = after
  tanks.all_changes(before.tanks, (key, was, now) => {
    tank = now else return true
    earlier = was?.entries else []
    (was is not none or (catalog.has(species_of(key)) and profiles.has(owner_of(key))))
      and tank.entries.all(it => is_none_or_member(after, it.supplier_id) or earlier.has(it))
  })
}

pub fn are_new_offers_whole(before: State, after: State) -> Bool {
  State { profiles, catalog, offers, .. } = after
  offers.all_changes(before.offers, (_, was, now) => {
    saved = now else return true
    earlier = was?.requests else []
    (was?.species_id == saved.species_id or catalog.has(saved.species_id))
      and (was?.giver_id == saved.giver_id or profiles.has(saved.giver_id))
      and saved.requests.all(it => {
        profiles.has(it.asker_id) or earlier.any(other => other.asker_id == it.asker_id)
      })
  })
}

fn is_none_or_member(db: State, id: Text?) -> Bool { db.profiles.has(id else return true) }

pub fn does_each_named_member_stay(before: State, after: State) -> Bool {
  after.profiles.all_changes(
    before.profiles,
    (id, _, now) => now is not none or not is_named(after, id),
  )
}

pub fn does_each_species_stay(before: State, after: State) -> Bool {
  after.catalog.all_changes(before.catalog, (_, _, now) => now is not none)
}

// This reads every row, so it's only for when a member is being removed.
pub fn is_named(db: State, id: Str) -> Bool {
  db.broods.all().values().any(saved => brood_names(saved, id))
    or db.offers.all().values().any(saved => offer_names(saved, id))
    or db.tanks.all()
      .to_list()
      .any(
        ((key, tank)) => owner_of(key) == id or tank.entries.any(entry => entry.supplier_id == id)
      )
}

fn brood_names(saved: Brood, id: Str) -> Bool {
  saved.breeder_id == id
    or supplier_of(saved) == id
    or voucher_of(saved) == id
    or striker_of(saved) == id
    or supplier_adder_of(saved) == id
}

fn offer_names(saved: Offer, id: Str) -> Bool {
  saved.giver_id == id or saved.requests.any(request => request.asker_id == id)
}

fn supplier_of(saved: Brood) -> Text? { saved.spawning.supplier_id }
fn voucher_of(saved: Brood) -> Text? { saved.award()?.voucher_id }
fn supplier_adder_of(saved: Brood) -> Text? { saved.award()?.supplier_added?.keeper_id }

fn striker_of(saved: Brood) -> Text? {
  if saved.stage is :struck(_, strike) { strike.keeper_id } else { none }
}
