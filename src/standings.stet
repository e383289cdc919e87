// The standings. They're worked out from the confirmed broods each time, so no total is saved that
// could drift from them.
import calls
import server/backend { Now, User }
import ./access { Caller }
import ./account { Member }
import ./brood { Brood }
import ./brood_cards { BroodCard }
import ./catalog { ListedSpecies }
import ./names
import ./state { State }

// `shoal` has each species that the member has scored, in the order that they were logged.
pub data Standing {
  member: Member,
  place: Int = 1,
  points: Int,
  bonus: Int,
  total: Int,
  shoal: List<ListedSpecies>,
}

pub data ClubTotals { broods: Int, species: Int, fry: Int, from_club_stock: Int }

// `years` has each year in which a brood scored, latest first.
pub data Board { standings: List<Standing>, totals: ClubTotals, years: List<Int> }

// Gives the board for one year, or for all time.
export query board(_user: User, db: State, year: Int?) -> Board {
  all_time = confirmed(db)
  broods = all_time.filter(saved => year is none or year_of(saved) == year)
  Board {
    standings: rank(db, broods),
    totals: add_up(broods),
    years: Set.of(all_time.filter_map(year_of)).into_list().sorted().reversed(),
  }
}

// A member's standing for all time, and the broods that it adds up.
pub data ScoreSheet { standing: Standing, bred: List<BroodCard>, supplied: List<BroodCard> }

export query score_sheet(user: User, now: Now, db: State, member_id: Text) -> ScoreSheet {
  if not db.profiles.has(member_id) { fail calls.not_found("There's no such member.") }
  cards = confirmed_cards(db, Caller.viewing(user, now))
  ranked = rank(db, confirmed(db))
  ScoreSheet {
    standing: ranked.first_where(it => it.member.id == member_id)
      else standing_of(db, [], member_id),
    bred: cards.filter(card => card.breeder.id == member_id),
    supplied: cards.filter(card => card.supplier?.id == member_id),
  }
}

// The five broods that were confirmed most recently.
export query latest(user: User, now: Now, db: State) -> List<BroodCard> {
  var cards = confirmed_cards(db, Caller.viewing(user, now))
  cards.sort_by(card => card.vouch?.day.day_number() else 0)
  cards.reverse()
  cards.truncate(5)
  cards
}

pub fn confirmed(db: State) -> List<Brood> {
  db.broods.all().values().filter(saved => saved.stage is :confirmed(_))
}

fn confirmed_cards(db: State, caller: Caller) -> List<BroodCard> {
  brood_cards.cards_where(db, caller, saved => saved.stage is :confirmed(_))
}

fn year_of(saved: Brood) -> Int? { Int((try saved.award()).day.year) }

// Someone who has left the club is only listed if they have points.
pub fn rank(db: State, broods: [Brood]) -> List<Standing> {
  var standings = db.profiles.all().keys().map(id => standing_of(db, broods, id))
  standings.retain(it => it.total > 0 or db.is_active(it.member.id))
  standings.sort_by(it => (-it.total, names.key_of(it.member.name)))
  totals = standings.map(it => it.total)
  for edit standing in standings {
    standing.place = 1 + totals.count(total => total > standing.total)
  }

  standings
}

fn standing_of(db: State, broods: [Brood], member_id: Str) -> Standing {
  points = broods.sum(saved => saved.points_for(member_id))
  bonus = broods.sum(saved => saved.bonus_for(member_id))
  bred = broods.filter(saved => saved.breeder_id == member_id)
  Standing {
    member: account.member(db, member_id),
    points,
    bonus,
    total: points + bonus,
    shoal: bred.map(saved => catalog.listed(db, saved.spawning.species_id)),
  }
}

fn add_up(broods: [Brood]) -> ClubTotals {
  ClubTotals {
    broods: broods.size,
    species: Set.of(broods.map(saved => copy saved.spawning.species_id)).size,
    fry: broods.sum(saved => saved.fry() else 0),
    from_club_stock: broods.count(saved => saved.spawning.supplier_id is not none),
  }
}
