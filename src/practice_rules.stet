// The rules for starting and ending a practice season, which rulebook.stet applies.
import server/saved_state { Tx }
import ./brood { Brood }
import ./offer { Offer }
import ./roles
import ./state { State }
import ./tank { TankKey, owner_of }

pub fn is_kept_apart(before: State, after: State, tx: Tx) -> Bool {
  roles.is_keeper(tx.role)
    and if after.is_practice {
      is_blank(before) and not awaits_an_answer(before)
    } else {
      after.broods.size() + after.tanks.size() + after.offers.size() == 0
    }
}

pub fn leaves_the_club_alone(before: State, after: State) -> Bool {
  after.profiles.all_changes(before.profiles, (id, _, _) => is_made_up(id))
    and after.catalog.all_changes(before.catalog, (_, _, _) => false)
}

// ## What a practice season may load

pub fn loads_only_fair_samples(before: State, after: State) -> Bool {
  State { broods, tanks, offers, .. } = after
  tanks.all_changes(before.tanks, (key, _, now) => now is none or is_made_up(owner_of(key)))
    and broods.all_new_values(
      before.broods,
      saved => saved,
      saved => is_a_fair_sample(saved, before),
    )
    and offers.all_new_values(before.offers, saved => saved, is_a_made_up_offer)
}

// No account's id begins like this.
pub fn is_made_up(member_id: Str) -> Bool { member_id.starts_with("sample-") }

pub fn is_a_fair_sample(brood: Brood, before: State) -> Bool {
  if not is_made_up(brood.breeder_id) { return false }
  if brood.spawning.supplier_id is some(id) and not is_made_up(id) { return false }
  award = brood.award() else return true
  listed = before.catalog.get(brood.spawning.species_id) else return false
  is_made_up(award.voucher_id)
    and award.points == listed.grade.points
    and award.bonus == listed.grade.bonus
}

pub fn is_a_made_up_offer(saved: Offer) -> Bool {
  is_made_up(saved.giver_id) and saved.requests.is_empty()
}

// ## When a board is blank
// The mutation asks these too, so each has a claim, or a slip in one would fool them both.

// A tank's row outlasts its last entry of stock, but then shows nowhere unless there's a brood.
pub fn is_blank(db: State) -> Bool {
  claim result == shows_nothing(db)

  db.broods.size() == 0
    and db.tanks.all().values().all(tank => tank.entries.is_empty())
    and not db.offers.all().values().any(saved => saved.is_open)
}

pub spec fn shows_nothing(db: State) -> Bool {
  (every id: Text {
    db.broods.row(id) is none and db.offers.row(id)?.is_open != true
  })
    and every key: TankKey {
      if db.tanks.row(key) is some(tank) { tank.entries.is_empty() }
    }
}

pub fn awaits_an_answer(db: State) -> Bool {
  claim result == shows_a_hand_over(db)

  db.offers.all().values().any(saved => saved.awaits_an_answer())
}

pub spec fn shows_a_hand_over(db: State) -> Bool {
  opaque

  any id: Text {
    db.offers.row(id) is some(saved) and any it in saved.requests { it.progress is :handed_over(_) }
  }
}
