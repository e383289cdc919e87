// Turns the moves of one species between tanks into family trees.
import time { Date }

part lineage_proofs

// How the board heard of a move: by an entry of stock, or by a brood that names its parents'
// source.
pub type Evidence = entry | brood

// The fish had reached `to_id` by this day. There's no `from_id` if no member supplied them.
pub data Move { from_id: Text?, to_id: Text, day: Date, evidence: Evidence }

// One tank on the map. `parent` is the position of the tank that supplied it. There's no `day` for
// a supplier who hasn't said where their own fish came from.
pub data MapTank { member_id: Text, parent: Int?, day: Date? }

// Gives each tank straight before those that descend from it. A member who got fish twice has two
// tanks.
pub fn trace_line(recorded: [Move]) -> List<MapTank> {
  claim has_no_loop(result)

  // Each entry is drawn with its own source and day, and no step is made up.
  claim every move in recorded {
    if move.evidence is :entry { is_drawn(result, move) }
  }

  claim has_only(result, recorded)
  claim if has_no_entry_twice(recorded) { has_no_step_twice(result) }

  moves = without_repeats(recorded)
  draw(moves, without_loops(moves.map(move => source_of(moves, move))))
}

// ## What those claims mean

// Whether the tank at `position` has the move's member and day, and hangs from its supplier.
pub spec fn shows(tanks: [MapTank], position: Int, move: Move) -> Bool {
  tank = tanks.get(position) else return false
  tank.member_id == move.to_id and tank.day == move.day and is_supplier(tanks, tank.parent, move)
}

spec fn is_supplier(tanks: [MapTank], parent: Int?, move: Move) -> Bool {
  position = parent else return move.from_id is none
  0 <= position < tanks.size and move.from_id == tanks[position].member_id
}

pub spec fn is_drawn(tanks: [MapTank], move: Move) -> Bool {
  any position in 0..tanks.size { shows(tanks, position, move) }
}

spec fn has_only(tanks: [MapTank], moves: [Move]) -> Bool {
  every position, tank in tanks {
    tank.day is none or any move in moves { shows(tanks, position, move) }
  }
}

pub spec fn has_no_step_twice(tanks: [MapTank]) -> Bool {
  every move: Move {
    every later in 0..tanks.size {
      every earlier in 0..later {
        not (shows(tanks, earlier, move) and shows(tanks, later, move))
      }
    }
  }
}

pub spec fn has_no_entry_twice(moves: [Move]) -> Bool {
  every later in 0..moves.size {
    every earlier in 0..later {
      moves[later].evidence is :brood or moves[earlier] != moves[later]
    }
  }
}

pub spec fn has_no_loop(tanks: [MapTank]) -> Bool {
  every position, tank in tanks { comes_before(tank.parent, position) }
}

spec fn comes_before(parent: Int?, position: Int) -> Bool {
  if parent is some(at) { 0 <= at < position }
}

// ## Choosing the steps and their sources

// Gives the moves in order. Every entry is a new move. Another brood from the same source isn't,
// and nor is one from the stock that a member already had.
fn without_repeats(recorded: [Move]) -> List<Move> {
  claim every move in recorded {
    if move.evidence is :entry { result.has(move) }
  }

  claim every move in result { recorded.has(move) }
  claim if has_no_entry_twice(recorded) { are_different_steps(result) }

  in_order = recorded.sorted_by(order_of)
  prove if has_no_entry_twice(recorded) { has_no_entry_twice(in_order) }
  prove every later in 0..in_order.size {
    every earlier in 0..later {
      if is_same_step(in_order[earlier], in_order[later]) and in_order[later].evidence is :entry {
        in_order[earlier].evidence is :entry
      }
    }
  }

  var moves = List<Move>()
  for at, move in in_order {
    invariant every done in 0..at {
      if in_order[done].evidence is :entry { moves.has(in_order[done]) }
    }

    invariant every kept in moves {
      any done in 0..at { in_order[done] == kept }
    }

    invariant if has_no_entry_twice(in_order) { are_different_steps(moves) }

    is_repeat = move.evidence is :brood and moves.any(earlier => {
      earlier.to_id == move.to_id and (move.from_id is none or earlier.from_id == move.from_id)
    })

    if not is_repeat { moves.push(move) }
  }

  moves
}

// Within a day, a brood comes after whatever it might repeat. The source settles other ties, so
// that it doesn't matter which of a member's moves was typed first.
fn order_of(move: Move) -> (Int, Int, Text) {
  rank = if move.evidence is :entry { 0 } else if move.from_id is not none { 1 } else { 2 }
  (move.day.day_number(), rank, move.from_id else "")
}

// The position of the move that brought the supplier these fish. The board can't know which stock
// they passed on, so this takes their latest from an earlier day, or else their first.
fn source_of(moves: [Move], move: Move) -> Int? {
  claim if result is some(source) {
    0 <= source < moves.size and move.from_id == moves[source].to_id
  }

  supplier_id = try move.from_id
  latest = moves.find_last_where(it => it.day < move.day and it.to_id == supplier_id)
  latest else try moves.find_where(it => it.to_id == supplier_id)
}

// Members who name each other as their source make a loop, so its earliest move loses its source.
// This starts from the latest move, so that no walk gets caught in a later loop.
fn without_loops(take sources: List<Int?>) -> List<Int?> {
  claim result.size == old sources.size and all_reached(result, 0)
  claim every at in 0..result.size { result[at] is none or result[at] == (old sources)[at] }

  for at in reverse 0..sources.size {
    invariant sources.size == old sources.size and all_reached(sources, at)
    invariant every i in 0..sources.size { sources[i] is none or sources[i] == (old sources)[i] }

    if begins_loop(sources, at) { sources[at] = none }
  }

  sources
}

fn begins_loop(sources: [Int?], start: Int) -> Bool {
  proved require 0 <= start < sources.size
  claim result or every marks: List<Int?> {
    if spreads(marks, sources) and (every at in 0..start { marks[at] is not none }) {
      marks[start] is not none
    }
  }

  var at = start
  for _ in 0..sources.size {
    invariant start <= at
    invariant every marks: List<Int?> {
      if spreads(marks, sources) and marks[start] is none { at < marks.size and marks[at] is none }
    }

    at = sources[at] else return false
    if at <= start { return at == start }
  }

  panic("the loops among later moves have already been cut")
}

// ## Drawing

fn draw(moves: [Move], sources: [Int?]) -> List<MapTank> {
  proved require are_sources(sources, moves) and all_reached(sources, 0)
  claim has_no_loop(result) and has_only(result, moves)
  claim every move in moves { is_drawn(result, move) }
  claim if are_different_steps(moves) { has_no_step_twice(result) }

  var tracer = Tracer { moves, sources, positions: proof_only(moves.map(_ => nowhere)) }
  for at, move in moves {
    invariant tracer.moves == moves and tracer.sources == sources and tracer.has_whole_origins()
    invariant every first in 0..moves.size {
      if sources[first] is none and first < at { tracer.positions[first] is not none }
    }

    invariant every first in at..moves.size {
      if moves[first].from_id is none { tracer.positions[first] is none }
    }

    if sources[at] is not none { continue }
    match move.from_id {
      none => tracer.add_branch(at, none)
      some(id) => tracer.add_origin(id)
    }
  }

  prove spreads(tracer.positions, sources)
  tracer.tanks
}

type Tracer {
  moves: List<Move>,
  sources: List<Int?>,
  tanks: List<MapTank> = [],
  origins: Set<Text> = Set(),
  positions: ProofOnly<List<Int?>>,  // of each move's tank, once it has one
}
  claim has_no_loop(@tanks) and are_sources(@sources, @moves)
  claim are_positions(@positions, @tanks, @moves)
  claim every at in 0..@moves.size {
    if @sources[at] is some(source) { (@positions[at] is none) == (@positions[source] is none) }
  }

// Adds an undated tank for a supplier, and below it all that they passed on from no known source.
fn Tracer.add_origin(edit self, member_id: Str) {
  proved require @has_whole_origins()
  claim @has_whole_origins() and @origins.has(member_id)
  claim @moves == old @moves and @sources == old @sources
  claim every at in 0..@moves.size {
    if @moves[at].from_id is none { @positions[at] == (old @positions)[at] }
  }

  if not @origins.add(member_id) { return }
  parent = @tanks.size
  @tanks.push(MapTank { member_id, parent: none, day: none })
  for at in 0..@moves.size {
    invariant @moves == old @moves and @sources == old @sources
    invariant parent < @tanks.size and @tanks[parent].member_id == member_id
    invariant every first in 0..@moves.size {
      if @sources[first] is none {
        if first < at and @moves[first].from_id == member_id {
          @positions[first] is not none
        } else {
          @positions[first] == (old @positions)[first]
        }
      }
    }

    if @sources[at] is none and @moves[at].from_id == member_id { @add_branch(at, parent) }
  }
}

// Adds the move at `first`, and all that descend from it. A line can be as deep as it has entries,
// so this doesn't recurse.
fn Tracer.add_branch(edit self, first: Int, first_parent: Int?) {
  proved require 0 <= first < @moves.size and @sources[first] is none and @positions[first] is none
  proved require is_supplier(@tanks, first_parent, @moves[first])
  claim @moves == old @moves and @sources == old @sources and identical(@origins, old @origins)
  claim (old @tanks).is_prefix_of(@tanks) and @positions[first] is not none
  claim every at in 0..@moves.size {
    if @sources[at] is none and at != first { @positions[at] == (old @positions)[at] }
  }

  var pending: List<(Int, Int?)> = [(first, first_parent)]
  while pending.pop() is some((at, parent)) {
    invariant has_no_loop(@tanks) and are_positions(@positions, @tanks, @moves)
    invariant (old @tanks).is_prefix_of(@tanks)
    invariant every waiting in pending {
      0 <= waiting.0 < @moves.size
        and @positions[waiting.0] is none
        and is_supplier(@tanks, waiting.1, @moves[waiting.0])
        and if @sources[waiting.0] is some(source) {
          @positions[source] is not none
        } else {
          waiting.0 == first
        }
    }

    invariant every later in 0..pending.size {
      every earlier in 0..later { pending[earlier].0 != pending[later].0 }
    }

    invariant @positions[first] is not none or any waiting in pending { waiting.0 == first }
    invariant every i in 0..@moves.size {
      if @sources[i] is some(source) {
        if @positions[source] is none {
          @positions[i] is none
        } else {
          @positions[i] is not none or any waiting in pending { waiting.0 == i }
        }
      } else {
        i == first or @positions[i] == (old @positions)[i]
      }
    }

    add_offspring(edit pending, @sources, at, @tanks.size)
    @positions = proof_only(@positions.with_item_at(at, @tanks.size))
    @tanks.push(MapTank { member_id: @moves[at].to_id, parent, day: @moves[at].day })
  }
}

// Adds each move whose source is `at`, with the earliest on top.
fn add_offspring(edit pending: List<(Int, Int?)>, sources: [Int?], at: Int, parent: Int) {
  claim (old pending).is_prefix_of(pending)
  claim every i in old pending.size..pending.size {
    0 <= pending[i].0 < sources.size
      and sources[pending[i].0] == at
      and pending[i].1 == parent
      and every earlier in old pending.size..i { pending[earlier].0 > pending[i].0 }
  }

  claim every i in 0..sources.size {
    if sources[i] == at {
      any waiting in pending { waiting.0 == i }
    }
  }

  for next, source in reverse sources {
    invariant (old pending).is_prefix_of(pending)
    invariant every i in old pending.size..pending.size {
      next <= pending[i].0 < sources.size
        and sources[pending[i].0] == at
        and pending[i].1 == parent
        and every earlier in old pending.size..i { pending[earlier].0 > pending[i].0 }
    }

    invariant every i in next..sources.size {
      if sources[i] == at {
        any waiting in pending { waiting.0 == i }
      }
    }

    if source == at { pending.push((next, parent)) }
  }
}
