// Giving a brood its points.
import calls { Seen }
import server/backend { Tx }
import ./access { Caller }
import ./brood { Award, Brood }
import ./brood_cards { Facts }
import ./catalog
import ./state { State }

// Changes are saved one at a time, so of two vouches at once, the second sees what the first did.
export mutation vouch(edit db: State, edit tx: Tx, seen: Seen<Facts>) {
  caller = Caller.making(tx)
  saved = brood_cards.as_seen(db, caller, seen, :vouch)
  :counted(fry) = saved.stage else panic("only a counted brood may be vouched for")
  grade = catalog.listed(db, saved.spawning.species_id).species.grade
  award = Award {
    voucher_id: caller.id,
    day: caller.today,
    fry,
    points: grade.points,
    bonus: grade.bonus,
  }

  db.broods.put(seen.value.id, Brood { ..saved, stage: :confirmed(award) })
}
