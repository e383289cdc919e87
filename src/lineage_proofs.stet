// The terms that lineage.stet's helpers use to prove the claims on `trace_line`.
part of lineage

spec fn are_different_steps(moves: [Move]) -> Bool {
  every later in 0..moves.size {
    every earlier in 0..later { not is_same_step(moves[earlier], moves[later]) }
  }
}

spec fn is_same_step(one: Move, other: Move) -> Bool {
  one.from_id == other.from_id and one.to_id == other.to_id and one.day == other.day
}

// Each move's source brought fish to its supplier.
spec fn are_sources(sources: [Int?], moves: [Move]) -> Bool {
  sources.size == moves.size and every at in 0..moves.size {
    if sources[at] is some(source) {
      0 <= source < moves.size and moves[at].from_id == moves[source].to_id
    }
  }
}

// ## Why no move is left out
// Drawing starts at the moves that have no source, and spreads to those that come from them. That
// only reaches every move if no loop is left. A move is marked if it has a position on the map.

const nowhere: Int? = none

// Whether each move is marked if it has no source, or if its source is marked.
spec fn spreads(marks: [Int?], sources: [Int?]) -> Bool {
  marks.size == sources.size and every at in 0..sources.size {
    marks[at] is not none
      or (sources[at] is some(source) and 0 <= source < marks.size and marks[source] is none)
  }
}

// Whether any marks that spread reach every move, once they've reached those before `start`.
spec fn all_reached(sources: [Int?], start: Int) -> Bool {
  every marks: List<Int?> {
    if spreads(marks, sources)
        and (every at in 0..min(start, marks.size) { marks[at] is not none }) {
      every at in 0..marks.size { marks[at] is not none }
    }
  }
}

// ## What a Tracer keeps true

// Each move that has a position is shown there, and each dated tank is some move's.
spec fn are_positions(positions: [Int?], tanks: [MapTank], moves: [Move]) -> Bool {
  positions.size == moves.size
    and (every at in 0..moves.size {
      if positions[at] is some(position) { shows(tanks, position, moves[at]) }
    })
    and every position in 0..tanks.size {
      tanks[position].day is none or any at in 0..moves.size { positions[at] == position }
    }
}

// A supplier's moves that have no source are all drawn together, with their undated tank.
spec fn Tracer.has_whole_origins(self) -> Bool {
  every at in 0..@moves.size {
    if @sources[at] is none and @moves[at].from_id is some(id) {
      (@positions[at] is not none) == @origins.has(id)
    }
  }
}
