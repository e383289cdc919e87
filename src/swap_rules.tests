// Like state.tests, these break each rule on purpose.
import ./brood { Brood, Spawning }
import ./state { Arrival, Profile, Tank, blank_board, broken_by, march_1 }

const bos = Offer { giver_id: "bo", species_id: "discus", bags: 2 }

// Bo keeps discus, and may have an offer of them.
fn board(saved: Offer? = none) -> State {
  var db = blank_board()
  db.tanks.put(("discus", "bo"), Tank { arrivals: [Arrival { supplier_id: none, day: march_1 }] })
  if saved is some(row) { db.offers.put("offer", row) }
  db
}

fn broken_by_saving(user_id: Str, was: Offer?, now: Offer) -> Text {
  broken_by(user_id, board(was), db => db.offers.put("offer", now))
}

test "only its giver makes or withdraws an offer, which never reopens or changes its terms" {
  closed = Offer { ..bos, is_open: false }
  expect broken_by_saving("bo", none, bos) == "" and broken_by_saving("bo", bos, closed) == ""
  for broken in [
    broken_by_saving("keeper", none, bos),
    broken_by_saving("keeper", bos, closed),
    broken_by_saving("bo", closed, bos),
    broken_by_saving("bo", bos, Offer { ..bos, bags: 3 }),
    broken_by_saving("bo", bos, Offer { ..bos, note: "New" }),
    broken_by_saving("bo", closed, Offer { ..closed, giver_id: "cy" }),
    broken_by_saving("bo", closed, Offer { ..closed, species_id: "ram" }),
    broken_by("bo", board(closed), db => db.offers.remove("offer")),
  ] {
    expect broken.contains("closes for good")
  }
}

test "a member has one open offer of a species" {
  is_open = each(false, true)
  broken = broken_by("bo", board(Offer { ..bos, is_open }), db => db.offers.put("second", bos))
  expect broken == if is_open { "a member has one open offer of a species" } else { "" }
}

test "every open offer's giver keeps that species" {
  spawning = Spawning { species_id: "discus", supplier_id: none, hatched_on: march_1 }
  discus = Brood { breeder_id: "bo", spawning, logged_on: march_1 }
  rams = Brood { ..discus, spawning: Spawning { ..spawning, species_id: "ram" } }
  var bred = board(bos)
  bred.tanks.clear()
  bred.broods.put("brood", discus)
  stopped = Tank { has_stopped: true }
  for broken in [
    broken_by_saving("bo", none, Offer { ..bos, species_id: "ram" }),
    broken_by("bo", board(bos), db => db.tanks.put(("discus", "bo"), Tank {})),
    broken_by("bo", bred, db => db.tanks.put(("discus", "bo"), stopped)),
    broken_by("bo", bred, db => db.broods.remove("brood")),
    broken_by("bo", bred, db => db.broods.put("brood", rams)),
    broken_by("keeper", bred, db => db.profiles.put("bo", Profile { name: "bo", has_left: true })),
  ] {
    expect broken.contains("giver keeps")
  }
}

test "each member and species that an offer names exists, and stays" {
  closed = Offer { ..bos, giver_id: "di", is_open: false }
  expect broken_by_saving("di", none, Offer { ..closed, species_id: "shark" }).contains("exists")
  expect broken_by_saving("ed", none, Offer { ..closed, giver_id: "ed" }).contains("exists")
  expect broken_by("keeper", board(closed), db => db.profiles.remove("di"))
    .contains("isn't removed")
}

test "a practice season loads no real member's offer, and leaves no offer behind" {
  closed = Offer { ..bos, is_open: false }
  started = broken_by("keeper", blank_board(), db => {
    db.is_practice = true
    db.offers.put("offer", closed)
  })

  ended = broken_by("keeper", State { ..board(closed), is_practice: true }, db => {
    db.is_practice = false
    db.tanks.clear()
  })

  expect started.contains("made-up records") and ended.contains("practice apart")
}
