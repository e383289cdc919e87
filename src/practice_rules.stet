// The rules for starting and ending a practice season.
import ./brood { Brood }
import ./offer { Offer }
import ./state { State }
import ./tank { TankKey }

// ## What a practice season may load

// No account's id begins like this.
pub fn is_made_up(member_id: Str) -> Bool { member_id.starts_with("sample-") }

pub fn is_a_fair_sample(brood: Brood, before: State) -> Bool {
  if not is_made_up(brood.breeder_id) { return false }
  if brood.spawning.supplier_id is some(id) and not is_made_up(id) { return false }
  award = brood.award() else return true
  listed = before.catalog.get(brood.spawning.species_id) else return false
  is_made_up(award.voucher_id)
    and award.points == listed.grade.points
    and award.bonus == listed.grade.bonus
}

pub fn is_a_made_up_offer(saved: Offer) -> Bool {
  is_made_up(saved.giver_id) and saved.requests.is_empty()
}

// ## When a board is blank
// The mutation asks these too, so each has a claim, or a slip in one would fool them both.

// A tank's row outlasts its last entry of stock, but then shows nowhere unless there's a brood.
pub fn is_blank(db: State) -> Bool {
  claim result == shows_nothing(db)

  db.broods.size() == 0
    and db.tanks.all().values().all(tank => tank.arrivals.is_empty())
    and not db.offers.all().values().any(saved => saved.is_open)
}

pub spec fn shows_nothing(db: State) -> Bool {
  (every id: Text {
    db.broods.row(id) is none and db.offers.row(id)?.is_open != true
  })
    and every key: TankKey {
      if db.tanks.row(key) is some(tank) { tank.arrivals.is_empty() }
    }
}

pub fn awaits_an_answer(db: State) -> Bool {
  claim result == shows_a_hand_over(db)

  db.offers.all().values().any(saved => saved.awaits_an_answer())
}

pub spec fn shows_a_hand_over(db: State) -> Bool {
  opaque

  any id: Text {
    db.offers.row(id) is some(saved) and any it in saved.requests { it.progress is :handed_over(_) }
  }
}
