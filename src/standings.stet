// The standings. They're worked out from the confirmed broods each time, so no total is saved that
// could drift from them.
import calls
import server/backend { Now, User }
import ./access { Caller }
import ./account { Member }
import ./brood { Award, Brood }
import ./brood_cards { BroodCard }
import ./catalog { ListedSpecies }
import ./names
import ./state { State }

// `shoal` has each species that the member has scored, in the order that they were logged.
pub data Standing {
  member: Member,
  place: Int = 1,
  points: Int,
  bonus: Int,
  total: Int,
  shoal: List<ListedSpecies>,
}

pub data ClubTotals { broods: Int, species: Int, fry: Int, from_club_stock: Int }

// `years` has each year in which a brood scored, latest first.
pub data Board { standings: List<Standing>, totals: ClubTotals, years: List<Int> }

// What one brood is worth to a member, in a year or for all time. These don't call the code's own
// helpers, so that they'd notice a slip in one.
pub spec fn points_due(saved: Brood, member_id: Text, year: Int?) -> Int {
  :confirmed(award) = saved.stage else return 0
  if saved.breeder_id == member_id and is_in_year(award, year) { award.points } else { 0 }
}

pub spec fn bonus_due(saved: Brood, member_id: Text, year: Int?) -> Int {
  :confirmed(award) = saved.stage else return 0
  if saved.spawning.supplier_id == member_id and is_in_year(award, year) { award.bonus } else { 0 }
}

spec fn is_in_year(award: Award, year: Int?) -> Bool {
  if year is some(wanted) { award.day.year == wanted }
}

spec fn all_points_due(db: State, member_id: Text, year: Int?) -> Int {
  db.broods.entries().sum(row => points_due(row.1, member_id, year))
}

spec fn all_bonus_due(db: State, member_id: Text, year: Int?) -> Int {
  db.broods.entries().sum(row => bonus_due(row.1, member_id, year))
}

// Whether a change adds just these amounts to a member's points and bonus.
pub spec fn moves_by(
  before: State,
  after: State,
  member_id: Text,
  year: Int?,
  points: Int,
  bonus: Int,
) -> Bool {
  all_points_due(after, member_id, year) == all_points_due(before, member_id, year) + points
    and all_bonus_due(after, member_id, year) == all_bonus_due(before, member_id, year) + bonus
}

spec fn adds_up(standing: Standing, db: State, year: Int?) -> Bool {
  standing.points == all_points_due(db, standing.member.id, year)
    and standing.bonus == all_bonus_due(db, standing.member.id, year)
    and standing.total == standing.points + standing.bonus
}

// The highest total comes first, and equal totals share a place.
spec fn is_ranked(standings: [Standing]) -> Bool {
  (every at in 1..standings.size { standings[at - 1].total >= standings[at].total })
    and every it in standings {
      it.place == 1 + standings.count(other => other.total > it.total)
    }
}

// Gives the board for one year, or for all time.
export query board(_user: User, db: State, year: Int?) -> Board {
  claim succeeds and every standing in result.standings { adds_up(standing, db, year) }
  claim succeeds and is_ranked(result.standings)

  // It lists each member who is still in the club or has points, and nobody else.
  claim succeeds and every id: Text {
    (any it in result.standings { it.member.id == id })
      == (db.profiles.row(id) is some(profile)
        and (not profile.has_left
          or all_points_due(db, id, year) + all_bonus_due(db, id, year) > 0))
  }

  all_time = confirmed(db)
  broods = all_time.filter(saved => year is none or year_of(saved) == year)
  prove every id: Text {
    points_in(broods, id) == all_points_due(db, id, year)
      and bonus_in(broods, id) == all_bonus_due(db, id, year)
  } by {
    filter_sum(
      all_time,
      saved => year is none or year_of(saved) == year,
      saved => points_due(saved, id, none),
    )
    filter_sum(
      all_time,
      saved => year is none or year_of(saved) == year,
      saved => bonus_due(saved, id, none),
    )
    prove points_in(broods, id) == all_time.sum(saved => points_due(saved, id, year))
    prove bonus_in(broods, id) == all_time.sum(saved => bonus_due(saved, id, year))
  }

  Board {
    standings: rank(db, broods),
    totals: add_up(broods),
    years: Set.of(all_time.filter_map(year_of)).into_list().sorted().reversed(),
  }
}

// A strike and an added supplier each claim what they move every member by. This carries that over
// to the standings that anyone reads, for a member who is listed both before and after.
pub proof fn the_board_moves_with_the_broods(
  before: State,
  after: State,
  reader: User,
  member_id: Text,
  year: Int?,
  points: Int,
  bonus: Int,
) {
  require moves_by(before, after, member_id, year, points, bonus)
  claim if board(reader, before, year) returns was and board(reader, after, year) returns now {
    every earlier in was.standings {
      every later in now.standings {
        if earlier.member.id == member_id and later.member.id == member_id {
          later.points == earlier.points + points and later.bonus == earlier.bonus + bonus
        }
      }
    }
  }
}

// A member's standing for all time, and the broods that it adds up.
pub data ScoreSheet { standing: Standing, bred: List<BroodCard>, supplied: List<BroodCard> }

export query score_sheet(user: User, now: Now, db: State, member_id: Text) -> ScoreSheet {
  claim if succeeds {
    result.standing.member.id == member_id and adds_up(result.standing, db, none)
  }

  if not db.profiles.has(member_id) { fail calls.not_found("There's no such member.") }
  cards = confirmed_cards(db, Caller.viewing(user, now))
  broods = confirmed(db)
  ranked = rank(db, broods)
  ScoreSheet {
    standing: ranked.first_where(it => it.member.id == member_id)
      else standing_of(db, broods, member_id),
    bred: cards.filter(card => card.breeder.id == member_id),
    supplied: cards.filter(card => card.supplier?.id == member_id),
  }
}

// The five confirmed broods that were vouched for most recently, latest first.
export query latest(user: User, now: Now, db: State) -> List<BroodCard> {
  claim succeeds
    and result.size == min(5, db.broods.entries().count(row => row.1.stage is :confirmed(_)))
  claim succeeds and every later in 0..result.size {
    every earlier in 0..later { result[earlier].id != result[later].id }
  }

  // Each is confirmed, and every confirmed brood with a later vouch is listed above it.
  claim succeeds and every at, card in result {
    vouch_number(db, card.id) is some(own) and every id: Text {
      if vouch_number(db, id) is some(other) and other > own {
        any above in 0..at { result[above].id == id }
      }
    }
  }

  (caller, rows) = (Caller.viewing(user, now), latest_first(db))
  rows[..min(5, rows.size)].map(((id, saved)) => brood_cards.card(db, caller, id, saved))
}

// Vouches that have no number go by their day, and then by which brood was logged last.
fn latest_first(db: State) -> List<(Text, Brood)> {
  claim result.size == db.broods.entries().count(row => row.1.stage is :confirmed(_))
  claim every id: Text {
    (any row in result { row.0 == id }) == (vouch_number(db, id) is not none)
  }

  claim every below in 0..result.size {
    every above in 0..below {
      result[above].0 != result[below].0
        and (vouch_number(db, result[above].0) else 0) >= (vouch_number(db, result[below].0) else 0)
    }
  }

  rows = db.broods.all().to_list().filter(row => row.1.stage is :confirmed(_))
  in_order = rows.sorted_by(row => vouch_order(row.1))
  prove every row in in_order { vouch_number(db, row.0) == vouch_order(row.1).0 }
  prove every later in 0..in_order.size {
    every earlier in 0..later { in_order[earlier].0 != in_order[later].0 }
  }

  prove every later in 0..in_order.size {
    every earlier in 0..later {
      vouch_order(in_order[earlier].1).0 <= vouch_order(in_order[later].1).0
    }
  }

  in_order.reversed()
}

spec fn vouch_number(db: State, id: Text) -> Int? {
  if db.broods.row(id) is some(saved) and saved.stage is :confirmed(award) {
    award.number
  } else {
    none
  }
}

fn vouch_order(saved: Brood) -> (Int, Int) {
  award = saved.award() else panic("a confirmed brood has an award")
  (award.number, award.day.day_number())
}

fn confirmed(db: State) -> List<Brood> {
  claim every id: Text {
    every year: Int? {
      result.sum(saved => points_due(saved, id, year)) == all_points_due(db, id, year)
    }
  }

  claim every id: Text {
    every year: Int? {
      result.sum(saved => bonus_due(saved, id, year)) == all_bonus_due(db, id, year)
    }
  }

  db.broods.all().values().filter(saved => saved.stage is :confirmed(_))
}

fn confirmed_cards(db: State, caller: Caller) -> List<BroodCard> {
  brood_cards.cards_where(db, caller, saved => saved.stage is :confirmed(_))
}

fn year_of(saved: Brood) -> Int? { Int((try saved.award()).day.year) }

spec fn points_in(broods: [Brood], id: Text) -> Int {
  broods.sum(saved => points_due(saved, id, none))
}

spec fn bonus_in(broods: [Brood], id: Text) -> Int {
  broods.sum(saved => bonus_due(saved, id, none))
}

spec fn is_tally_of(standing: Standing, broods: [Brood]) -> Bool {
  standing.points == points_in(broods, standing.member.id)
    and standing.bonus == bonus_in(broods, standing.member.id)
    and standing.total == standing.points + standing.bonus
}

// Someone who has left the club is only listed if they have points.
fn rank(db: State, broods: [Brood]) -> List<Standing> {
  claim every standing in result { is_tally_of(standing, broods) }
  claim is_ranked(result)
  claim every id: Text {
    (any it in result { it.member.id == id })
      == (db.profiles.row(id) is some(profile)
        and (not profile.has_left or points_in(broods, id) + bonus_in(broods, id) > 0))
  }

  var standings = db.profiles.all().keys().map(id => standing_of(db, broods, id))
  standings.retain(it => it.total > 0 or db.is_active(it.member.id))
  in_places(standings)
}

fn in_places(take standings: List<Standing>) -> List<Standing> {
  claim is_ranked(result)
  claim every it in result {
    any given in old standings { it == Standing { ..given, place: it.place } }
  }

  claim every given in old standings {
    any it in result { it.member.id == given.member.id }
  }

  standings.sort_by(it => (-it.total, names.key_of(it.member.name)))
  totals = standings.map(it => it.total)
  for edit standing in standings {
    standing.place = 1 + totals.count(total => total > standing.total)
  }

  standings
}

fn standing_of(db: State, broods: [Brood], member_id: Str) -> Standing {
  claim result.member.id == member_id and is_tally_of(result, broods)

  points = broods.sum(saved => saved.points_for(member_id))
  bonus = broods.sum(saved => saved.bonus_for(member_id))
  bred = broods.filter(saved => saved.breeder_id == member_id)
  Standing {
    member: account.member(db, member_id),
    points,
    bonus,
    total: points + bonus,
    shoal: bred.map(saved => catalog.listed(db, saved.spawning.species_id)),
  }
}

fn add_up(broods: [Brood]) -> ClubTotals {
  ClubTotals {
    broods: broods.size,
    species: Set.of(broods.map(saved => copy saved.spawning.species_id)).size,
    fry: broods.sum(saved => saved.fry() else 0),
    from_club_stock: broods.count(saved => saved.spawning.supplier_id is not none),
  }
}
