// How each species has traveled through the club, and who still keeps it.
import time { Date }
import server/backend { User }
import ./access
import ./account { Member }
import ./catalog { ListedSpecies }
import ./lineage { Move, Stop }
import ./names
import ./state { State }
import ./tank { Arrival, MemberId, SpeciesId, owner_of, species_of }

// It's unknown for someone who has neither bred the species nor said that they keep it.
pub type Keeping = keeps | stopped | left_club | unknown

// `parent` is the position of the tank that supplied this one.
pub data TankOnLine { member: Member, parent: Int?, day: Date?, keeping: Keeping, has_scored: Bool }

pub data Line {
  listed: ListedSpecies,
  tanks: List<TankOnLine>,
  kept_by: List<Member>,
  my_keeping: Keeping,
  my_arrivals: List<Arrival>,
}

pub data Holding { listed: ListedSpecies, kept_by: List<Member>, was_ever_kept: Bool }

export query one(user: User, db: State, species_id: Text) -> Line {
  claim succeeds == db.catalog.has(species_id)
  claim if succeeds { lists_its_keepers(result.kept_by, db, species_id) }
  claim if succeeds {
    (result.my_keeping is :keeps) == keeps(db, species_id, user.id) and every tank in result.tanks {
      (tank.keeping is :keeps) == keeps(db, species_id, tank.member.id)
    }
  }

  // Each entry of stock is a tank on the map, with its own source and day.
  claim if succeeds {
    every move: Move {
      if is_entry(db, species_id, move) { lineage.is_drawn(stops_of(result.tanks), move) }
    }
  }

  // Each dated tank is an entry or a brood, and no two show the same step.
  claim if succeeds {
    every position, tank in result.tanks {
      tank.day is none or any move: Move {
        is_recorded(db, species_id, move) and lineage.shows(stops_of(result.tanks), position, move)
      }
    }
  }

  claim if succeeds and db.has_no_entry_twice() {
    lineage.has_no_step_twice(stops_of(result.tanks))
  }

  claim if succeeds { lineage.has_no_loop(stops_of(result.tanks)) }

  listed = ListedSpecies { id: species_id, species: access.species_to_read(db, species_id) }
  moves = moves_of(db, species_id)
  keepers = kept_by(db, species_id, moves)
  stops = lineage.trace_line(moves)
  tanks = stops.map(stop => TankOnLine {
    member: account.member(db, stop.member_id),
    parent: stop.parent,
    day: stop.day,
    keeping: keeping_of(db, moves, keepers, stop.member_id),
    has_scored: db.has_scored(stop.member_id, species_id),
  })

  prove identical(stops_of(tanks), stops)
  Line {
    listed,
    tanks,
    kept_by: keepers,
    my_keeping: keeping_of(db, moves, keepers, user.id),
    my_arrivals: db.tanks.get((SpeciesId(species_id), MemberId(user.id)))?.arrivals else [],
  }
}

// Every species, with who keeps it.
export query holdings(user: User, db: State) -> List<Holding> {
  claim succeeds and every it in result { lists_its_keepers(it.kept_by, db, it.listed.id) }

  // A species that was left out would never get a warning.
  claim succeeds and every id: Text {
    if db.catalog.has(id) {
      any it in result { it.listed.id == id }
    }
  }

  catalog.list(user, db).map(listed => {
    moves = moves_of(db, listed.id)
    Holding { listed, kept_by: kept_by(db, listed.id, moves), was_ever_kept: not moves.is_empty() }
  })
}

pub fn is_down_to_one_tank(db: State, species_id: Text) -> Bool {
  kept_by(db, species_id, moves_of(db, species_id)).size == 1
}

// `State.keeps`, which the swap table asks too, says who keeps a species without tracing its line.
pub proof fn swaps_agree_on_who_keeps(db: State, species_id: Text, member_id: Text) {
  claim db.shows_keeping((SpeciesId(species_id), MemberId(member_id)))
    == keeps(db, species_id, member_id)

  if db.tanks.row((SpeciesId(species_id), MemberId(member_id))) is some(tank)
      and tank.arrivals.first() is some(entry) {
    prove is_entry(db, species_id, Move {
      from_id: entry.supplier_id,
      to_id: member_id,
      day: entry.day,
      evidence: :entry,
    })
  }

  prove every id: Text {
    if db.broods.row(id) is some(saved)
        and saved.tank() == (SpeciesId(species_id), MemberId(member_id)) {
      is_brood(db, species_id, Move {
        from_id: saved.spawning.supplier_id,
        to_id: member_id,
        day: saved.spawning.hatched_on,
        evidence: :brood,
      })
    }
  }
}

// ## What those claims mean

spec fn stops_of(tanks: [TankOnLine]) -> List<Stop> {
  tanks.map(tank => Stop { member_id: tank.member.id, parent: tank.parent, day: tank.day })
}

spec fn is_recorded(db: State, species_id: Text, move: Move) -> Bool {
  is_entry(db, species_id, move) or is_brood(db, species_id, move)
}

spec fn is_entry(db: State, species_id: Text, move: Move) -> Bool {
  move.evidence is :entry
    and db.tanks.row((SpeciesId(species_id), MemberId(move.to_id))) is some(tank)
    and tank.arrivals.has(Arrival { supplier_id: move.from_id, day: move.day })
}

spec fn is_brood(db: State, species_id: Text, move: Move) -> Bool {
  move.evidence is :brood and any id: Text {
    db.broods.row(id) is some(saved)
      and saved.spawning.species_id == species_id
      and saved.spawning.supplier_id == move.from_id
      and saved.breeder_id == move.to_id
      and saved.spawning.hatched_on == move.day
  }
}

// A member keeps what they've bred or entered, until they say that they've stopped, or they leave.
spec fn keeps(db: State, species_id: Text, member_id: Text) -> Bool {
  db.profiles.row(member_id)?.has_left == false
    and not db.shows_a_stop((SpeciesId(species_id), MemberId(member_id)))
    and any move: Move {
      move.to_id == member_id and is_recorded(db, species_id, move)
    }
}

// The warnings count this list, so it has to have each of them just once.
spec fn lists_its_keepers(members: [Member], db: State, species_id: Text) -> Bool {
  every id: Text {
    members.count(it => it.id == id) == if keeps(db, species_id, id) { 1 } else { 0 }
  }
}

spec fn are_its_moves(moves: [Move], db: State, species_id: Text) -> Bool {
  every move: Move { moves.has(move) == is_recorded(db, species_id, move) }
}

// ## Reading the rows

fn moves_of(db: State, species_id: Text) -> List<Move> {
  claim are_its_moves(result, db, species_id)
  claim if db.has_no_entry_twice() { lineage.has_no_entry_twice(result) }

  brood_moves(db, species_id) + entry_moves(db, species_id)
}

// Even a lost or a struck brood shows that its parents reached that tank.
fn brood_moves(db: State, species_id: Text) -> List<Move> {
  claim every move in result { is_brood(db, species_id, move) }
  claim every move: Move {
    if is_brood(db, species_id, move) { result.has(move) }
  }

  db.broods.all_with_key(it => it.species, species_id).values().map(saved => Move {
    from_id: saved.spawning.supplier_id,
    to_id: saved.breeder_id,
    day: saved.spawning.hatched_on,
    evidence: :brood,
  })
}

fn entry_moves(db: State, species_id: Text) -> List<Move> {
  claim every move in result { is_entry(db, species_id, move) }
  claim every move: Move {
    if is_entry(db, species_id, move) { result.has(move) }
  }

  claim if db.has_no_entry_twice() { lineage.has_no_entry_twice(result) }

  rows = db.tanks.all().under(SpeciesId(species_id)).to_list()
  prove every row in rows {
    species_of(row.0) == species_id and db.tanks.row(row.0) == row.1
  }

  prove every later in 0..rows.size {
    every earlier in 0..later { rows[earlier].0 != rows[later].0 }
  }

  var moves = List<Move>()
  for at, (key, tank) in rows {
    invariant every move in moves {
      is_entry(db, species_id, move) and any done in 0..at {
        rows[done].0 == (SpeciesId(species_id), MemberId(move.to_id))
      }
    }

    invariant every move: Move {
      if is_entry(db, species_id, move)
          and (any done in 0..at {
            rows[done].0 == (SpeciesId(species_id), MemberId(move.to_id))
          }) {
        moves.has(move)
      }
    }

    invariant if db.has_no_entry_twice() { lineage.has_no_entry_twice(moves) }

    member_id = owner_of(key)
    moves.append(tank.arrivals.map(arrival => Move {
      from_id: arrival.supplier_id,
      to_id: member_id,
      day: arrival.day,
      evidence: :entry,
    }))
  }

  moves
}

// `keepers` has the answer for most members already, and a map asks this for every tank.
fn keeping_of(db: State, moves: [Move], keepers: [Member], member_id: Text) -> Keeping {
  if keepers.any(it => it.id == member_id) { return :keeps }
  if not db.is_active(member_id) { return :left_club }
  if moves.any(move => move.to_id == member_id) { :stopped } else { :unknown }
}

fn kept_by(db: State, species_id: Text, moves: [Move]) -> List<Member> {
  proved require are_its_moves(moves, db, species_id)
  claim lists_its_keepers(result, db, species_id)

  var members = List<Member>(), seen = Set<Text>()
  for at, move in moves {
    invariant every done in 0..at { seen.has(moves[done].to_id) }
    invariant every id: Text {
      members.count(it => it.id == id)
        == if seen.has(id) and keeps(db, species_id, id) { 1 } else { 0 }
    }

    proof swaps_agree_on_who_keeps(db, species_id, move.to_id)
    if seen.add(move.to_id) and db.keeps((SpeciesId(species_id), MemberId(move.to_id))) {
      members.push(account.member(db, move.to_id))
    }
  }

  members.sort_by(member => names.key_of(member.name))
  members
}
