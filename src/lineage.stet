// Turns the moves of one species between tanks into family trees.
import time { Date }

// How the board heard of a move: by an entry of stock, or by a brood that names its parents'
// source.
pub type Evidence = entry | brood

// The fish had reached `to_id` by this day. There's no `from_id` if no member supplied them.
pub data Move { from_id: Text?, to_id: Text, day: Date, evidence: Evidence }

// One tank on the line. `parent` is the position of the stop that supplied it. There's no `day` for
// a supplier who hasn't said where their own fish came from.
pub data Stop { member_id: Text, parent: Int?, day: Date? }

// Gives each stop straight before those that descend from it. A member who got fish twice has two
// stops.
pub fn trace_line(recorded: [Move]) -> List<Stop> {
  claim has_no_loop(result)

  moves = without_repeats(recorded)
  sources = without_loops(moves.map(move => source_of(moves, move)))
  var tracer = Tracer { moves, sources }
  for at, move in moves {
    if sources[at] is not none { continue }
    match move.from_id {
      none => tracer.add_arrival(at, none)
      some(id) => tracer.add_origin(id)
    }
  }

  tracer.stops
}

spec fn has_no_loop(stops: [Stop]) -> Bool {
  every position, stop in stops { comes_before(stop.parent, position) }
}

spec fn comes_before(parent: Int?, position: Int) -> Bool {
  if parent is some(at) { 0 <= at < position }
}

// Gives the moves in order. Every entry is a new move. Another brood from the same source isn't,
// and nor is one from the stock that a member already had.
fn without_repeats(recorded: [Move]) -> List<Move> {
  var moves = List<Move>()
  for move in recorded.sorted_by(order_of) {
    is_repeat = move.evidence is :brood and moves.any(earlier => {
      earlier.to_id == move.to_id and (move.from_id is none or earlier.from_id == move.from_id)
    })

    if not is_repeat { moves.push(move) }
  }

  moves
}

// Within a day, a brood comes after whatever it might repeat. The source settles other ties, so
// that it doesn't matter which of a member's moves was typed first.
fn order_of(move: Move) -> (Int, Int, Text) {
  rank = if move.evidence is :entry { 0 } else if move.from_id is not none { 1 } else { 2 }
  (move.day.day_number(), rank, move.from_id else "")
}

// The position of the move that brought the supplier these fish. The board can't know which stock
// they passed on, so this takes their latest from an earlier day, or else their first.
fn source_of(moves: [Move], move: Move) -> Int? {
  supplier_id = try move.from_id
  latest = moves.find_last_where(it => it.day < move.day and it.to_id == supplier_id)
  latest else try moves.find_where(it => it.to_id == supplier_id)
}

// Members who name each other as their source make a loop, so its earliest move loses its source.
fn without_loops(take sources: List<Int?>) -> List<Int?> {
  for at in 0..sources.size {
    if begins_loop(sources, at) { sources[at] = none }
  }

  sources
}

fn begins_loop(sources: [Int?], start: Int) -> Bool {
  var at = start
  for _ in 0..sources.size {
    at = sources[at] else return false
    if at <= start { return at == start }
  }

  false
}

type Tracer {
  moves: List<Move>,
  sources: List<Int?>,
  stops: List<Stop> = [],
  origins: Set<Text> = Set(),
}
  claim has_no_loop(@stops)

// Adds an undated stop for a supplier, and below it all that they passed on from no known source.
fn Tracer.add_origin(edit self, member_id: Str) {
  if not @origins.add(member_id) { return }
  parent = @stops.size
  @stops.push(Stop { member_id, parent: none, day: none })
  for at in 0..@moves.size {
    if @sources[at] is none and @moves[at].from_id == member_id { @add_arrival(at, parent) }
  }
}

// Adds the move at `first`, and all that descend from it. A line can be as deep as it has entries,
// so this doesn't recurse.
fn Tracer.add_arrival(edit self, first: Int, first_parent: Int?) {
  proved require comes_before(first_parent, @stops.size)

  var pending: List<(Int, Int?)> = [(first, first_parent)]
  while pending.pop() is some((at, parent)) {
    invariant every waiting in pending { comes_before(waiting.1, @stops.size) }

    for next, source in reverse @sources {
      if source == at { pending.push((next, @stops.size)) }
    }

    @stops.push(Stop { member_id: @moves[at].to_id, parent, day: @moves[at].day })
  }
}
