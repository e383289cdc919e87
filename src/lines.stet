// How each species has traveled through the club, and who still keeps it.
import time { Date }
import server/backend { User }
import ./access
import ./account { Member }
import ./catalog { ListedSpecies }
import ./lineage { Move }
import ./names
import ./state { Arrival, State }

// It's unknown for someone who has neither bred the species nor said that they keep it.
pub type Keeping = keeps | stopped | left_club | unknown

// `parent` is the position of the tank that supplied this one.
pub data TankOnLine { member: Member, parent: Int?, day: Date?, keeping: Keeping, has_scored: Bool }

pub data Line {
  listed: ListedSpecies,
  tanks: List<TankOnLine>,
  kept_by: List<Member>,
  my_keeping: Keeping,
  my_arrivals: List<Arrival>,
}

pub data Holding { listed: ListedSpecies, kept_by: List<Member>, was_ever_kept: Bool }

export query one(user: User, db: State, species_id: Text) -> Line {
  listed = ListedSpecies { id: species_id, species: access.species_to_read(db, species_id) }
  moves = moves_of(db, species_id)
  Line {
    listed,
    tanks: lineage.trace_line(moves).map(stop => TankOnLine {
      member: account.member(db, stop.member_id),
      parent: stop.parent,
      day: stop.day,
      keeping: keeping_of(db, species_id, moves, stop.member_id),
      has_scored: db.has_scored(stop.member_id, species_id),
    }),
    kept_by: kept_by(db, species_id, moves),
    my_keeping: keeping_of(db, species_id, moves, user.id),
    my_arrivals: db.tanks.get((species_id, user.id))?.arrivals else [],
  }
}

// Every species, with who keeps it.
export query holdings(user: User, db: State) -> List<Holding> {
  catalog.list(user, db).map(listed => {
    moves = moves_of(db, listed.id)
    Holding { listed, kept_by: kept_by(db, listed.id, moves), was_ever_kept: not moves.is_empty() }
  })
}

// Even a lost or a struck brood shows that its parents reached that tank.
fn moves_of(db: State, species_id: Text) -> List<Move> {
  var moves = db.broods.all_with_key(it => it.species, species_id).values().map(saved => Move {
    from_id: saved.spawning.supplier_id,
    to_id: saved.breeder_id,
    day: saved.spawning.hatched_on,
    evidence: :brood,
  })

  for row in db.tanks.all().under(species_id) {
    (_, member_id) = row.key()
    for arrival in row.value().arrivals {
      moves.push(Move {
        from_id: arrival.supplier_id,
        to_id: member_id,
        day: arrival.day,
        evidence: :entry,
      })
    }
  }

  moves
}

fn keeping_of(db: State, species_id: Text, moves: [Move], member_id: Text) -> Keeping {
  if not db.is_active(member_id) { return :left_club }
  if not moves.any(move => move.to_id == member_id) { return :unknown }
  if db.tanks.get((species_id, member_id))?.has_stopped == true { :stopped } else { :keeps }
}

fn kept_by(db: State, species_id: Text, moves: [Move]) -> List<Member> {
  var ids = Set.of(moves.map(move => copy move.to_id)).into_list()
  ids.retain(id => keeping_of(db, species_id, moves, id) is :keeps)
  ids.map(id => account.member(db, id)).sorted_by(member => names.key_of(member.name))
}
