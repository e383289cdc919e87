// A brood as it's saved, from its spawning to its points.
import time { Date }
import server/store
import ../share/club
import ./tank { MemberId, SpeciesId, TankKey }

pub type Note = Text where it.char_count() <= 500, "Keep the note to 500 characters."
pub type FryCount = Int where 1 <= it <= 99_999, "Enter a number of fry from 1 to 99,999."

pub type Reason = Text
  where not it.is_blank() and it.char_count() <= 300, "Give a reason of up to 300 characters."

// What a breeder says about a brood. There's no supplier if the parents didn't come from another
// member.
pub data Spawning { species_id: Text, supplier_id: Text?, hatched_on: Date, note: Note = "" }

// Which keeper added a brood's supplier after its vouch, and on which day.
pub data SupplierAdded { keeper_id: Text, day: Date }

// The points are saved with the brood, so that regrading a species doesn't rewrite the standings.
// So is the bonus, even if there's no supplier yet to earn it.
// Vouches are numbered from 1 as they're saved, since a clock can tie or be set back. `number` is 0
// for a made-up one, and for those that were saved before they had numbers.
pub data Award {
  voucher_id: Text,
  day: Date,
  fry: FryCount,
  points: Int,
  bonus: Int,
  number: Int = 0,
  supplier_added: SupplierAdded? = none,
}

pub Award is store.Row { supplier_added as "credit" }

pub data Strike { keeper_id: Text, day: Date, reason: Reason }

pub type Stage = growing | lost | counted(FryCount) | confirmed(Award) | struck(Award, Strike)

// Broods are numbered as they're logged, just as vouches are, and `number` is 0 in the same cases.
pub data Brood {
  breeder_id: Text,
  spawning: Spawning,
  logged_on: Date,
  stage: Stage = :growing,
  number: Int = 0,
} where spawning.supplier_id != breeder_id

// The award that the brood was given, even if that has since been struck out.
pub fn Brood.award(self) -> Award? {
  // The rules and the mutations both call this, so only this claim would notice a slip in it.
  claim if @stage is :confirmed(given) | :struck(given, _) {
    result == given
  } else {
    result is none
  }

  match @stage {
    :confirmed(award) | :struck(award, _) => award
    :growing | :lost | :counted(_) => none
  }
}

// A member's one score for a species.
pub data Score { breeder_id: Text, species_id: Text }

pub Score is Ordered

// The score that this brood uses up, or none while it doesn't score.
pub fn Brood.scores_for(self) -> Score? {
  // No brood earns anything without using up its breeder's one score for the species.
  claim every id: Text {
    if @points_for(id) != 0 or @bonus_for(id) != 0 {
      result == Score { breeder_id: @breeder_id, species_id: @spawning.species_id }
    }
  }

  if @stage is not :confirmed(_) { return none }
  Score { breeder_id: @breeder_id, species_id: @spawning.species_id }
}

// The tank that the brood is in.
pub fn Brood.tank(self) -> TankKey { (SpeciesId(@spawning.species_id), MemberId(@breeder_id)) }

// How many fry the breeder counted, or none if they haven't.
pub fn Brood.fry(self) -> FryCount? {
  if @stage is :counted(fry) { fry } else { @award()?.fry }
}

pub fn Brood.days_old(self, today: Date) -> Int { time.days_between(@spawning.hatched_on, today) }

pub fn Brood.is_old_enough(self, today: Date) -> Bool { @days_old(today) >= club.qualifying_days }

pub fn Brood.points_for(self, member_id: Str) -> Int {
  if @stage is :confirmed(award) and @breeder_id == member_id { award.points } else { 0 }
}

pub fn Brood.bonus_for(self, member_id: Str) -> Int {
  if @stage is :confirmed(award) and @spawning.supplier_id == member_id { award.bonus } else { 0 }
}

pub data BroodIndexes {
  breeder: store.Index<Text>,
  species: store.Index<Text>,
  score: store.Index<Score>,
  logged: store.Index<(Text, Date)>,  // by breeder and day
  tank: store.Index<TankKey>,
}

pub BroodIndexes is store.Indexes<Text, Brood> {
  fn add_keys(edit self, _id: Text, saved: Brood) {
    // "A member scores a species once" goes by this index, so it mustn't miss a brood.
    claim if saved.scores_for() is some(scored) { @score.has(scored) }
    claim @logged.has((saved.breeder_id, saved.logged_on)) and @tank.has(saved.tank())

    @breeder.add(saved.breeder_id)
    @species.add(saved.spawning.species_id)
    @logged.add((saved.breeder_id, saved.logged_on))
    @tank.add(saved.tank())
    if saved.scores_for() is some(score) { @score.add(score) }
  }
}
