// Turns the moves of one species between tanks into family trees.
import time { Date }

// How the board heard of a move: by an entry of stock, or by a brood that names its parents'
// source.
pub type Evidence = entry | brood

// The fish had reached `to_id` by this day. There's no `from_id` if no member supplied them.
pub data Move { from_id: Text?, to_id: Text, day: Date, evidence: Evidence }

// One tank on the line. `parent` is the position of the stop that supplied it. There's no `day` for
// a supplier who hasn't said where their own fish came from.
pub data Stop { member_id: Text, parent: Int?, day: Date? }

// Gives each stop before those that it supplied. A member who got fish twice has two stops, and
// what they passed on hangs from the first. That keeps a line that comes back from being a loop.
pub fn trace_line(recorded: [Move]) -> List<Stop> {
  var tracer = Tracer { moves: without_repeats(recorded) }
  moves = copy tracer.moves
  for move in moves {
    match move.from_id {
      none => tracer.add_arrival(move, none)
      some(id) => if not moves.any(other => other.to_id == id) { tracer.add_origin(id) }
    }
  }

  // Members who only name each other as their source have no origin, so the earliest stands in.
  for move in moves {
    if move.from_id is some(id) { tracer.add_origin(id) }
  }

  tracer.stops
}

// Gives the moves in order. Every entry is a new move. Another brood from the same source isn't,
// and nor is one from the stock that a member already had.
fn without_repeats(recorded: [Move]) -> List<Move> {
  var moves = List<Move>()
  for move in recorded.sorted_by(order_of) {
    is_repeat = move.evidence is :brood and moves.any(earlier => {
      earlier.to_id == move.to_id and (move.from_id is none or earlier.from_id == move.from_id)
    })

    if not is_repeat { moves.push(move) }
  }

  moves
}

// Within a day, a brood comes after whatever it might repeat. The source settles other ties, so
// that it doesn't matter which of a member's moves was typed first.
fn order_of(move: Move) -> (Int, Int, Text) {
  rank = if move.evidence is :entry { 0 } else if move.from_id is not none { 1 } else { 2 }
  (move.day.day_number(), rank, move.from_id else "")
}

type Tracer { moves: List<Move>, stops: List<Stop> = [], followed: Set<Text> = Set() }

fn Tracer.add_origin(edit self, member_id: Str) {
  if @followed.has(member_id) { return }
  @stops.push(Stop { member_id, parent: none, day: none })
  @follow(member_id)
}

fn Tracer.add_arrival(edit self, move: Move, parent: Int?) {
  @stops.push(Stop { member_id: move.to_id, parent, day: move.day })
  is_first = @moves.first_where(other => other.to_id == move.to_id) == move

  // allow(may-not-terminate): each member is followed at most once.
  if is_first and not @followed.has(move.to_id) { @follow(move.to_id) }
}

// Adds all that a member passed on, below the stop that was added last.
fn Tracer.follow(edit self, member_id: Str) {
  _ = @followed.add(member_id)
  parent = @stops.size - 1
  for move in @moves.filter(it => it.from_id == member_id) { @add_arrival(move, parent) }
}
