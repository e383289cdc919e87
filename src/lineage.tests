fn move(from_id: Text?, to_id: Str, day: u8) -> Move {
  Move { from_id, to_id, day: Date.from_day_number(day), evidence: :brood }
}

// Writes each tank as its member, followed by the position of its parent.
fn sketch(moves: [Move]) -> Text {
  trace_line(moves)
    .map(tank => if tank.parent is some(at) { "{tank.member_id}<{at}" } else { tank.member_id })
    .join(" ")
}

expect sketch([]) == ""

test "a line branches in the order of its dates, however it was recorded" {
  expect sketch([
    move("bo", "di", 4), move("ann", "cy", 3), move("ann", "bo", 2), move(none, "ann", 9),
  ]) == "ann bo<0 di<1 cy<0"
}

test "a supplier who has recorded nothing starts a line" {
  expect sketch([move("ann", "bo", 1), move(none, "cy", 2)]) == "ann bo<0 cy"
}

test "later generations in the same tank add nothing" {
  expect sketch([move(none, "bo", 1), move("ann", "bo", 1), move("ann", "bo", 2)]) == "ann bo<0"
}

test "a line that comes back to its first tank isn't a loop" {
  expect sketch([move(none, "ann", 1), move("ann", "bo", 2), move("bo", "ann", 3)])
    == "ann bo<0 ann<1"
  expect sketch([move("ann", "bo", 2), move("bo", "ann", 3)]) == "ann bo<0 ann<1"
}

test "only a loop's earliest move hangs from an undated tank" {
  expect sketch([move("ann", "cy", 1), move("ann", "bo", 2), move("bo", "ann", 3)])
    == "ann bo<0 ann<1 cy<2"
}

test "stock that a supplier got on the same day isn't what they passed on, if they had older" {
  expect sketch([move(none, "ann", 1), move("bo", "ann", 2), move("ann", "cy", 2)])
    == "ann cy<0 bo ann<2"
}

type Someone = ann | bo | cy | di | ed

test "every hand-over is drawn once, and none is made up" (steps: List<(Someone?, Someone, u8)>) {
  moves = steps.map(((from, to, day)) => move(from.map(it => Text(it.name)), to.name, day))
  tanks = trace_line(moves)
  var drawn = List<(Text, Text)>(), recorded = Set<(Text, Text)>()
  for position, tank in tanks {
    parent = tank.parent else continue
    expect parent < position
    drawn.push((tanks[parent].member_id, tank.member_id))
  }

  for it in moves {
    expect tanks.any(tank => tank.member_id == it.to_id)
    if it.from_id is some(from_id) { _ = recorded.add((from_id, it.to_id)) }
  }

  expect drawn.sorted() == recorded.into_list().sorted()
}

// The proof allows any cut that leaves no loop, and doesn't rule out the panic in `begins_loop`.
test "of all the ways that five moves can supply each other, just each loop's earliest is cut" {
  for way in 0..6.pow(5) {
    digits = List.filled_by(5, at => way / 6.pow(at) % 6)
    sources = digits.map(digit => if digit < 5 { some(digit) } else { none })
    for start, kept in without_loops(sources) {
      var above = List<Int>(), at = Int(start)
      while sources[at] is some(source) and not above.has(source) {
        above.push(source)
        at = source
      }

      expect kept == if above.min() == start { none } else { sources[start] }
    }
  }
}
