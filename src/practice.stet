// A practice season fills an empty board with a made-up club, for members to try things on. Ending
// it empties the board again.
import calls
import time { Date }
import server/backend { Staff, Tx, User }
import ../share/club
import ./access { Caller }
import ./account
import ./awards
import ./brood { Award, Brood, FryCount, Score, Spawning, Stage, Strike }
import ./keeping
import ./offer { Offer }
import ./practice_rules
import ./references
import ./rules
import ./sample_club { Breeder, Sample, SampleOffer }
import ./state { State }
import ./tank { MemberId, SpeciesId, Stopping, Tank, TankKey, owner_of, species_of }

pub type Season = not_begun | practice | real

export query season(_user: User, db: State) -> Season {
  // Only something that members can see, and take back or answer, puts a board in use.
  claim succeeds
    and (result is :not_begun)
      == (not db.is_practice
        and practice_rules.shows_nothing(db)
        and not practice_rules.awaits_an_answer(db))

  if db.is_practice { return :practice }
  if practice_rules.is_blank(db) and not practice_rules.awaits_an_answer(db) {
    :not_begun
  } else {
    :real
  }
}

export mutation start(_keeper: Staff, edit db: State, edit tx: Tx) {
  // The proof of the board's invariants is too long to find in one piece, so these are its parts.
  claim if succeeds { is_each_scored_once(db) }
  claim if succeeds {
    every id: Text {
      if db.offers.row(id)?.open_tank() is some(tank) {
        keeping.shows_keeping(db, tank)
          and keeping.shows_fish(db, tank, none)
          and db.offers.rows_with(it => it.open, tank).size() <= 1
      }
    }
  }

  claim if succeeds {
    every id: Text {
      if db.broods.row(id) is some(made) { references.is_brood_whole(db, made) }
    }
  }

  claim if succeeds and references.are_whole(old db) { references.are_whole(db) }

  if db.is_practice or not practice_rules.is_blank(db) {
    fail calls.invalid("The board is already in use, so a practice season can't start.")
  }

  if practice_rules.awaits_an_answer(db) {
    fail calls.invalid("A hand-over hasn't been answered yet, so a practice season can't start.")
  }

  db.is_practice = true
  add_members(edit db)
  add_broods(edit db, edit tx, sample_club.broods)
  add_stops(edit db)
  add_offers(edit db, edit tx, sample_club.offers)
  prove has_only_fair_new_offers(db, old db)  // which the rules about offers need
}

export mutation end(_keeper: Staff, edit db: State) {
  if not db.is_practice { fail calls.invalid("The practice season has already ended.") }
  db.is_practice = false
  db.broods.clear()
  db.tanks.clear()
  db.offers.clear()
  for breeder in Breeder.all { db.profiles.remove(breeder.id()) }
}

spec fn has_made_up_members(db: State) -> Bool {
  every breeder: Breeder { db.profiles.has(breeder.id()) }
}

fn add_members(edit db: State) {
  claim identical(db, State { ..old db, profiles: db.profiles })
  claim has_made_up_members(db) and account.has_no_new_namesakes(db, old db)
  claim every id: Text {
    db.profiles.row(id) == (old db).profiles.row(id)
      or (practice_rules.is_made_up(id) and db.profiles.has(id))
  }

  for breeder in Breeder.all {
    invariant account.has_no_new_namesakes(db, old db)

    account.add_profile(edit db, breeder.id(), breeder.full_name)
  }
}

spec fn is_each_scored_once(db: State) -> Bool {
  every score: Score { db.broods.rows_with(it => it.score, score).size() <= 1 }
}

spec fn is_sound(made: Brood, db: State) -> Bool {
  practice_rules.is_a_fair_sample(made, db)
    and references.is_brood_whole(db, made)
    and rules.is_vouched_impartially(made)
    and rules.was_old_enough(made)
    and rules.is_confirmed_only_for_a_member(none, made, db)
}

fn add_broods(edit db: State, edit tx: Tx, samples: [Sample]) {
  proved require db.broods.size() == 0 and has_made_up_members(db)
  claim identical(db, State { ..old db, broods: db.broods })
  claim is_each_scored_once(db)
  claim every id: Text {
    if db.broods.row(id) is some(made) { is_sound(made, old db) }
  }

  keeper = Caller.making(db, tx)
  for sample in samples {
    invariant is_each_scored_once(db)
    invariant every id: Text {
      if db.broods.row(id) is some(made) { is_sound(made, old db) }
    }

    made = made_up(db, keeper, sample)
    db.broods.insert(tx.new_id(), made)
  }
}

fn add_stops(edit db: State) {
  proved require has_made_up_members(db)
  claim identical(db, State { ..old db, tanks: db.tanks })
  claim every key: TankKey {
    db.tanks.row(key) == (old db).tanks.row(key)
      or (db.tanks.row(key) == Tank { stopping: Stopping {} }
        and db.catalog.has(species_of(key))
        and db.profiles.has(owner_of(key))
        and practice_rules.is_made_up(owner_of(key)))
  }

  for (breeder, species) in sample_club.stops {
    _ = access.species_to_read(db, species.name)
    db.tanks.put((SpeciesId(species.name), MemberId(breeder.id())), Tank { stopping: Stopping {} })
  }
}

spec fn has_only_fair_new_offers(db: State, before: State) -> Bool {
  opaque

  every id: Text {
    identical(db.offers.row(id), before.offers.row(id))
      or (before.offers.row(id) is none
        and db.offers.row(id) is some(made)
        and practice_rules.is_a_made_up_offer(made)
        and references.is_offer_whole(db, made)
        and keeping.shows_keeping(db, made.tank())
        and db.offers.rows_with(it => it.open, made.tank()).size() <= 1)
  }
}

// A made-up offer has to pass the same checks as a real one.
fn add_offers(edit db: State, edit tx: Tx, samples: [SampleOffer]) {
  claim identical(db, State { ..old db, offers: db.offers })
  claim has_only_fair_new_offers(db, old db)

  for (giver, species, bags, note) in samples {
    invariant has_only_fair_new_offers(db, old db)

    made = Offer(giver.id(), species.name, bags, note)
    access.permit_offering(db, made.tank())
    db.offers.insert(tx.new_id(), made)
  }
}

fn made_up(db: State, keeper: Caller, sample: Sample) -> Brood {
  proved require has_made_up_members(db) and db.profiles.has(keeper.id)
  claim if succeeds { is_sound(result, db) }
  claim if succeeds and result.scores_for() is some(score) {
    not db.has_scored(score.breeder_id, score.species_id)
  }

  _ = access.species_to_read(db, sample.species.name)
  hatched_on = days_after(keeper.today, -sample.days_old)
  spawning = Spawning {
    species_id: sample.species.name,
    supplier_id: sample.supplier?.id(),
    hatched_on,
    note: sample.note,
  }

  logged = Brood { breeder_id: sample.breeder.id(), spawning, logged_on: hatched_on }
  stage: Stage = match sample.outcome {
    :growing => :growing
    :lost => :lost
    :counted(fry) => :counted(fry)
    :vouched(fry, voucher) => :confirmed(made_up_award(db, logged, fry, voucher))
    :struck(fry, voucher, reason) => :struck(made_up_award(db, logged, fry, voucher), Strike {
      keeper_id: keeper.id,
      day: keeper.today,
      reason,
    })
  }

  Brood { ..logged, stage }
}

// A made-up vouch has to pass the same checks as a real one.
fn made_up_award(db: State, logged: Brood, fry: FryCount, voucher: Breeder) -> Award {
  today = days_after(logged.spawning.hatched_on, club.qualifying_days + 7)
  caller = Caller { id: voucher.id(), is_keeper: false, today }
  counted = Brood { ..logged, stage: :counted(fry) }
  access.permit(db, caller, counted, :vouch)
  awards.award_for(db, caller, counted)
}

fn days_after(day: Date, days: Int) -> Date { Date.from_day_number(day.day_number() + days) }
