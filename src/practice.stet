// A practice season fills an empty board with a made-up club, for members to try things on. Ending
// it empties the board again.
import calls
import time { Date }
import server/backend { Staff, Tx, User }
import ../share/club
import ./access { Caller }
import ./account
import ./awards
import ./brood { Award, Brood, FryCount, Spawning, Stage, Strike }
import ./rules
import ./sample_club { Breeder, Sample }
import ./state { Profile, State, Tank }

pub type Season = not_begun | practice | real

export query season(_user: User, db: State) -> Season {
  if db.is_practice { :practice } else if db.is_blank() { :not_begun } else { :real }
}

export mutation start(_keeper: Staff, edit db: State, edit tx: Tx) {
  if db.is_practice or not db.is_blank() {
    fail calls.invalid("The board is already in use, so a practice season can't start.")
  }

  db.is_practice = true
  keeper = Caller.making(tx)
  for breeder in Breeder.all {
    invariant db.has_no_new_namesakes(old db)

    account.add_profile(edit db, breeder.id(), breeder.full_name)
  }

  blank = copy db
  for sample in sample_club.broods {
    made = made_up(db, keeper, sample)
    db.broods.insert(tx.new_id(), made)
  }

  for (breeder, species) in sample_club.given_up {
    db.tanks.put((species.name, breeder.id()), Tank { has_stopped: true })
  }

  // The prover can't reliably follow this rule through the loop above, so it's tested here.
  if not rules.is_each_scored_once(blank, db) { panic("the samples score a species twice") }
}

export mutation end(_keeper: Staff, edit db: State) {
  if not db.is_practice { fail calls.invalid("The practice season has already ended.") }
  db.is_practice = false
  db.broods.clear()
  db.tanks.clear()
  for breeder in Breeder.all { db.profiles.remove(breeder.id()) }
}

fn made_up(db: State, keeper: Caller, sample: Sample) -> Brood {
  hatched_on = days_after(keeper.today, -sample.days_old)
  spawning = Spawning {
    species_id: sample.species.name,
    supplier_id: sample.supplier?.id(),
    hatched_on,
    note: sample.note,
  }

  logged = Brood { breeder_id: sample.breeder.id(), spawning, logged_on: hatched_on }
  stage: Stage = match sample.outcome {
    :growing => :growing
    :lost => :lost
    :counted(fry) => :counted(fry)
    :vouched(fry, voucher) => :confirmed(made_up_award(db, logged, fry, voucher))
    :struck(fry, voucher, reason) => :struck(made_up_award(db, logged, fry, voucher), Strike {
      keeper_id: keeper.id,
      day: keeper.today,
      reason,
    })
  }

  Brood { ..logged, stage }
}

// A made-up vouch has to pass the same checks as a real one.
fn made_up_award(db: State, logged: Brood, fry: FryCount, voucher: Breeder) -> Award {
  today = days_after(logged.spawning.hatched_on, club.qualifying_days + 7)
  caller = Caller { id: voucher.id(), is_keeper: false, today }
  counted = Brood { ..logged, stage: :counted(fry) }
  access.permit(db, caller, counted, :vouch)
  awards.award_for(db, caller, counted)
}

fn days_after(day: Date, days: Int) -> Date { Date.from_day_number(day.day_number() + days) }
