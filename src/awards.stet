// Giving a brood its points, and taking them away.
import calls { Seen }
import server/backend { Staff, Tx }
import ./access { Caller }
import ./account { Member }
import ./brood { Award, Brood, Reason, Spawning, Strike, SupplierAdded }
import ./brood_cards { Facts }
import ./calendar
import ./catalog
import ./names
import ./standings { bonus_due, points_due }
import ./state { State }

// Changes are saved one at a time, so of two vouches at once, the second sees what the first did.
export mutation vouch(edit db: State, edit tx: Tx, seen: Seen<Facts>) {
  caller = Caller.making(db, tx)
  saved = brood_cards.as_seen(db, caller, seen, :vouch)
  db.last_vouch_number += 1
  award = Award { ..award_for(db, caller, saved), number: db.last_vouch_number }
  db.broods.put(seen.value.id, Brood { ..saved, stage: :confirmed(award) })
}

pub fn award_for(db: State, voucher: Caller, saved: Brood) -> Award {
  :counted(fry) = saved.stage else panic("only a counted brood may be vouched for")
  grade = catalog.listed(db, saved.spawning.species_id).species.grade
  Award {
    voucher_id: voucher.id,
    day: voucher.today,
    fry,
    points: grade.points,
    bonus: grade.bonus,
  }
}

// Everyone whom the keeper could add as this brood's supplier.
export query possible_suppliers(_keeper: Staff, db: State, id: Text) -> List<Member> {
  saved = access.brood_to_read(db, id)
  ids = db.profiles.all().keys().filter(it => access.supplier_refusal(db, saved, it) is none)
  ids.map(it => account.member(db, it)).sorted_by(it => names.key_of(it.name))
}

// Names the supplier whom a confirmed brood's breeder forgot. They earn the bonus that its vouch
// saved. Of two keepers who try at once, the second finds that it has a supplier.
export mutation add_supplier(edit db: State, edit tx: Tx, seen: Seen<Facts>, supplier_id: Text?) {
  spec id = seen.value.id

  // Nothing changes but this one brood, and not even that if it's refused.
  claim identical(db, State { ..old db, broods: db.broods })
  claim db.broods.differs_only_at(old db.broods, id)
  claim if fails { identical(db, old db) }

  // The brood gains the chosen supplier and a record of that, and the rest of it stays.
  claim if succeeds {
    (old db).broods.row(id) is some(was)
      and was.stage is :confirmed(given)
      and db.broods.row(id) is some(now)
      and now.spawning == Spawning { ..was.spawning, supplier_id }
      and now.breeder_id == was.breeder_id
      and now.logged_on == was.logged_on
      and now.stage == :confirmed(Award {
        ..given,
        supplier_added: SupplierAdded { keeper_id: tx.user_id, day: calendar.today(tx.now) },
      })
  }

  // The supplier gains one bonus, and nobody else gains or loses anything.
  claim if succeeds {
    (old db).broods.row(id) is some(was) and every member_id: Text {
      every year: Int? {
        standings.moves_by(
          old db,
          db,
          member_id,
          year,
          0,
          bonus_owed(was, supplier_id, member_id, year),
        )
      }
    }
  }

  caller = Caller.making(db, tx)
  saved = brood_cards.as_seen(db, caller, seen, :add_supplier)
  :confirmed(award) = saved.stage else panic("only a confirmed brood may be given a supplier")
  if access.supplier_refusal(db, saved, supplier_id) is some(reason) {
    fail calls.invalid(reason, field: "supplier_id")
  }

  supplier_added = SupplierAdded { keeper_id: caller.id, day: caller.today }
  db.broods.put(seen.value.id, Brood {
    ..saved,
    spawning: Spawning { ..saved.spawning, supplier_id },
    stage: :confirmed(Award { ..award, supplier_added }),
  })
}

// What a member should gain, in a year or for all time, when this brood is given that supplier.
spec fn bonus_owed(was: Brood, supplier_id: Text?, member_id: Text, year: Int?) -> Int {
  :confirmed(award) = was.stage else return 0
  is_in_year = if year is some(wanted) { award.day.year == wanted }
  if supplier_id == member_id and is_in_year { award.bonus } else { 0 }
}

export mutation strike(edit db: State, edit tx: Tx, seen: Seen<Facts>, reason: Reason) {
  spec id = seen.value.id

  // Nothing changes but this one brood.
  claim identical(db, State { ..old db, broods: db.broods })
  claim db.broods.differs_only_at(old db.broods, id)

  // The brood is still on record, and earns nothing for anyone.
  claim if succeeds {
    db.broods.row(id) is some(struck) and every member_id: Text {
      struck.points_for(member_id) == 0 and struck.bonus_for(member_id) == 0
    }
  }

  // Each member loses what that brood was worth to them, and no more.
  claim if succeeds {
    (old db).broods.row(id) is some(was) and every member_id: Text {
      every year: Int? {
        standings.moves_by(
          old db,
          db,
          member_id,
          year,
          -points_due(was, member_id, year),
          -bonus_due(was, member_id, year),
        )
      }
    }
  }

  caller = Caller.making(db, tx)
  saved = brood_cards.as_seen(db, caller, seen, :strike)
  :confirmed(award) = saved.stage else panic("only a confirmed brood may be struck out")
  struck_by = Strike { keeper_id: caller.id, day: caller.today, reason }
  db.broods.put(seen.value.id, Brood { ..saved, stage: :struck(award, struck_by) })
}
