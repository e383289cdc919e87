// How each species has traveled through the club, and who still keeps it.
import time { Date }
import server/backend { User }
import ./access
import ./account { Member }
import ./catalog { ListedSpecies }
import ./keeping { Keeping, Owners }
import ./lineage { MapTank, Move }
import ./rules
import ./state { State }
import ./tank { Entry, MemberId, SpeciesId, owner_of, species_of }

// A tank on the map, as the page shows it. `parent` is the position of the tank that supplied it.
pub data MapTankCard {
  member: Member,
  parent: Int?,
  day: Date?,
  keeping: Keeping,
  has_scored: Bool,
}

pub data Line {
  listed: ListedSpecies,
  tanks: List<MapTankCard>,
  kept_by: List<Member>,
  my_keeping: Keeping,
  my_arrivals: List<Entry>,
}

pub data Holding { listed: ListedSpecies, kept_by: List<Member>, was_ever_kept: Bool }

export query one(user: User, db: State, species_id: Text) -> Line {
  claim succeeds == db.catalog.has(species_id)
  claim if succeeds { keeping.lists_who_keeps(result.kept_by, db, species_id) }
  claim if succeeds {
    is_told_truly(result.my_keeping, db, species_id, user.id)
      and every tank in result.tanks { is_told_truly(tank.keeping, db, species_id, tank.member.id) }
  }

  // Each entry of stock is a tank on the map, with its own source and day.
  claim if succeeds {
    every move: Move {
      if is_entry(db, species_id, move) { lineage.is_drawn(as_traced(result.tanks), move) }
    }
  }

  // Each dated tank is an entry or a brood, and no two show the same step.
  claim if succeeds {
    every position, tank in result.tanks {
      tank.day is none or any move: Move {
        is_recorded(db, species_id, move) and lineage.shows(as_traced(result.tanks), position, move)
      }
    }
  }

  claim if succeeds and rules.has_no_entry_twice(db) {
    lineage.has_no_step_twice(as_traced(result.tanks))
  }

  claim if succeeds { lineage.has_no_loop(as_traced(result.tanks)) }

  listed = ListedSpecies { id: species_id, species: access.species_to_read(db, species_id) }
  owners = keeping.owners_of_species(db, species_id)
  traced = lineage.trace_line(moves_of(db, species_id))
  cards = traced.map(tank => MapTankCard {
    member: account.member(db, tank.member_id),
    parent: tank.parent,
    day: tank.day,
    keeping: owners.keeping_of(db, tank.member_id),
    has_scored: db.has_scored(tank.member_id, species_id),
  })

  prove identical(as_traced(cards), traced)
  Line {
    listed,
    tanks: cards,
    kept_by: owners.kept_by,
    my_keeping: owners.keeping_of(db, user.id),
    my_arrivals: db.tanks.get((SpeciesId(species_id), MemberId(user.id)))?.entries else [],
  }
}

// Every species, with who keeps it.
export query holdings(user: User, db: State) -> List<Holding> {
  claim succeeds and every it in result { keeping.lists_who_keeps(it.kept_by, db, it.listed.id) }

  // A species that was left out would never get a warning.
  claim succeeds and every id: Text {
    if db.catalog.has(id) {
      any it in result { it.listed.id == id }
    }
  }

  catalog.list(user, db).map(listed => {
    Owners { kept_by, ever } = keeping.owners_of_species(db, listed.id)
    Holding { listed, kept_by, was_ever_kept: not ever.is_empty() }
  })
}

// ## What those claims mean

spec fn is_told_truly(told: Keeping, db: State, species_id: Text, member_id: Text) -> Bool {
  (told is :keeps) == keeping.shows_keeping(db, (SpeciesId(species_id), MemberId(member_id)))
}

spec fn as_traced(cards: [MapTankCard]) -> List<MapTank> {
  cards.map(card => MapTank { member_id: card.member.id, parent: card.parent, day: card.day })
}

spec fn is_recorded(db: State, species_id: Text, move: Move) -> Bool {
  is_entry(db, species_id, move) or is_brood(db, species_id, move)
}

spec fn is_entry(db: State, species_id: Text, move: Move) -> Bool {
  move.evidence is :entry
    and db.tanks.row((SpeciesId(species_id), MemberId(move.to_id))) is some(tank)
    and tank.entries.has(Entry { supplier_id: move.from_id, day: move.day })
}

spec fn is_brood(db: State, species_id: Text, move: Move) -> Bool {
  move.evidence is :brood and any id: Text {
    db.broods.row(id) is some(saved)
      and saved.spawning.species_id == species_id
      and saved.spawning.supplier_id == move.from_id
      and saved.breeder_id == move.to_id
      and saved.spawning.hatched_on == move.day
  }
}

spec fn are_its_moves(moves: [Move], db: State, species_id: Text) -> Bool {
  every move: Move { moves.has(move) == is_recorded(db, species_id, move) }
}

// ## Reading the rows

fn moves_of(db: State, species_id: Text) -> List<Move> {
  claim are_its_moves(result, db, species_id)
  claim if rules.has_no_entry_twice(db) { lineage.has_no_entry_twice(result) }

  brood_moves(db, species_id) + entry_moves(db, species_id)
}

// Even a lost or a struck brood shows that its parents reached that tank.
fn brood_moves(db: State, species_id: Text) -> List<Move> {
  claim every move in result { is_brood(db, species_id, move) }
  claim every move: Move {
    if is_brood(db, species_id, move) { result.has(move) }
  }

  db.broods.all_with_key(it => it.species, species_id).values().map(saved => Move {
    from_id: saved.spawning.supplier_id,
    to_id: saved.breeder_id,
    day: saved.spawning.hatched_on,
    evidence: :brood,
  })
}

fn entry_moves(db: State, species_id: Text) -> List<Move> {
  claim every move in result { is_entry(db, species_id, move) }
  claim every move: Move {
    if is_entry(db, species_id, move) { result.has(move) }
  }

  claim if rules.has_no_entry_twice(db) { lineage.has_no_entry_twice(result) }

  rows = db.tanks.all().under(SpeciesId(species_id)).to_list()
  prove every row in rows {
    species_of(row.0) == species_id and db.tanks.row(row.0) == row.1
  }

  prove every later in 0..rows.size {
    every earlier in 0..later { rows[earlier].0 != rows[later].0 }
  }

  var moves = List<Move>()
  for at, (key, tank) in rows {
    invariant every move in moves {
      is_entry(db, species_id, move) and any done in 0..at {
        rows[done].0 == (SpeciesId(species_id), MemberId(move.to_id))
      }
    }

    invariant every move: Move {
      if is_entry(db, species_id, move)
          and (any done in 0..at {
            rows[done].0 == (SpeciesId(species_id), MemberId(move.to_id))
          }) {
        moves.has(move)
      }
    }

    invariant if rules.has_no_entry_twice(db) { lineage.has_no_entry_twice(moves) }

    member_id = owner_of(key)
    moves.append(tank.entries.map(entry => Move {
      from_id: entry.supplier_id,
      to_id: member_id,
      day: entry.day,
      evidence: :entry,
    }))
  }

  moves
}
