// Like rulebook.tests, these break each rule on purpose.
import ./brood { Brood, Spawning }
import ./cast { blank_board, broken_by, march_1, tank_of }
import ./profile { Profile }
import ./tank { Stopping, Tank }

const bos = Offer("bo", "discus", 2)

// Bo keeps discus, and may have an offer of them.
fn board(saved: Offer? = none) -> State {
  var db = blank_board()
  db.tanks.put(tank_of("bo", "discus"), Tank {
    entries: [Entry { supplier_id: none, day: march_1 }],
  })

  if saved is some(row) { db.offers.put("offer", row) }
  db
}

fn after(take saved: Offer, step: fn(edit Offer)) -> Offer {
  step(edit saved)
  saved
}

fn closed(saved: Offer) -> Offer { after(saved, it => it.close(:withdrawn)) }

fn broken_by_saving(user_id: Str, was: Offer?, now: Offer) -> Text {
  broken_by(user_id, board(was), db => db.offers.put("offer", now))
}

test "only its giver makes or withdraws an offer, which never reopens or changes its terms" {
  shut = closed(bos)
  expect broken_by_saving("bo", none, bos) == "" and broken_by_saving("bo", bos, shut) == ""
  for broken in [
    broken_by_saving("keeper", none, bos),
    broken_by_saving("keeper", bos, shut),
    broken_by_saving("bo", shut, bos),
    broken_by_saving("bo", bos, Offer("bo", "discus", 3)),
    broken_by_saving("bo", bos, Offer("bo", "discus", 2, "New")),
    broken_by_saving("bo", shut, closed(Offer("cy", "discus", 2))),
    broken_by_saving("bo", shut, closed(Offer("bo", "ram", 2))),
    broken_by("bo", board(shut), db => db.offers.remove("offer")),
  ] {
    expect broken.contains("closes for good")
  }
}

// Ann and Cy have the bags, and Di queues.
fn asked() -> Offer {
  after(bos, it => { _ = (it.join("ann"), it.join("cy"), it.join("di")) })
}

// Those who can change Bo's offer in this way without breaking a rule.
fn who_may(was: Offer, step: fn(edit Offer)) -> Text {
  now = after(was, step)
  ["ann", "bo", "cy", "di", "keeper"].filter(id => broken_by_saving(id, was, now) == "").join(" ")
}

test "nobody asks, cancels or turns down for someone else" {
  expect who_may(bos, it => { _ = it.join("ann") }) == "ann"
  expect who_may(asked(), it => it.end(0, :turned_down)) == "ann bo"
  expect broken_by_saving("bo", none, asked()).contains("for someone else")
}

test "nobody takes an earlier place in the line" {
  was = after(asked(), it => it.leave(0))
  ahead = after(bos, it => { _ = (it.join("keeper"), it.join("cy"), it.join("di")) })
  expect broken_by_saving("keeper", was, ahead).contains("for someone else")
}

// Ann has been handed her bag.
fn handed() -> Offer { after(asked(), it => it.hand_over(0, march_1)) }

test "only the giver hands over, today, and only the asker ends a hand-over" {
  expect who_may(asked(), it => it.hand_over(0, march_1)) == "bo"
  expect who_may(asked(), it => it.hand_over(0, march_1.with_day(2))) == ""
  expect who_may(handed(), it => it.end(0, :turned_down)) == "ann"
  expect who_may(after(handed(), it => it.receive(0)), it => it.leave(0)) == ""
}

test "a bag is only received by its asker, once it's handed over, and with its stock" {
  (user_id, was, day) = (each("ann", "bo"), each(asked(), handed()), march_1.with_day(each(1, 2)))
  before = board(was)
  var stocked = copy before
  stocked.tanks.put(tank_of("ann", "discus"), Tank { entries: [Entry { supplier_id: "bo", day }] })

  received = after(was, it => it.receive(0))
  is_fair = user_id == "ann" and was == handed() and day == march_1
  expect (broken_by(user_id, stocked, db => db.offers.put("offer", received)) == "") == is_fair
  expect broken_by(user_id, before, db => db.offers.put("offer", received)).contains("a swap")
}

test "an asker is told why their request ended, until they dismiss it" {
  expect who_may(asked(), it => it.leave(2)) == "di"
  expect who_may(closed(asked()), it => it.dismiss(copy it.notices[1])) == "cy"
}

test "a member has one open offer of a species" {
  is_open = each(false, true)
  broken = broken_by(
    "bo",
    board(if is_open { bos } else { closed(bos) }),
    db => db.offers.put("second", bos),
  )
  expect broken == if is_open { "a member has one open offer of a species" } else { "" }
}

test "every open offer's giver keeps that species" {
  spawning = Spawning { species_id: "discus", supplier_id: none, hatched_on: march_1 }
  discus = Brood { breeder_id: "bo", spawning, logged_on: march_1 }
  rams = Brood { ..discus, spawning: Spawning { ..spawning, species_id: "ram" } }
  var bred = board(bos)
  bred.tanks.clear()
  bred.broods.put("brood", discus)
  stopped = Tank { stopping: Stopping {} }
  var resumed = copy bred
  resumed.tanks.put(tank_of("bo", "discus"), stopped)
  resumed.broods.put("brood", Brood { ..discus, number: 1 })
  for broken in [
    broken_by_saving("bo", none, Offer("bo", "ram", 2)),
    broken_by("bo", board(bos), db => db.tanks.put(tank_of("bo", "discus"), Tank {})),
    broken_by("bo", bred, db => db.tanks.put(tank_of("bo", "discus"), stopped)),
    broken_by("bo", bred, db => db.broods.remove("brood")),
    broken_by("bo", bred, db => db.broods.put("brood", rams)),
    broken_by("bo", resumed, db => db.broods.put("brood", discus)),
    broken_by("keeper", bred, db => db.profiles.put("bo", Profile { name: "bo", has_left: true })),
  ] {
    expect broken.contains("giver keeps")
  }
}

test "each member and species that an offer names exists, and stays" {
  shut = closed(Offer("di", "discus", 2))
  expect broken_by_saving("di", none, closed(Offer("di", "shark", 2))).contains("exists")
  expect broken_by_saving("ed", none, closed(Offer("ed", "discus", 2))).contains("exists")
  expect broken_by_saving("ed", bos, after(bos, it => { _ = it.join("ed") })).contains("exists")
  expect broken_by("keeper", board(asked()), db => db.profiles.remove("ann"))
    .contains("isn't removed")
  expect broken_by("keeper", board(shut), db => db.profiles.remove("di")).contains("isn't removed")
}

test "a practice season loads no real member's offer, and leaves no offer behind" {
  shut = closed(bos)
  started = broken_by("keeper", blank_board(), db => {
    db.is_practice = true
    db.offers.put("offer", shut)
  })

  ended = broken_by("keeper", State { ..board(shut), is_practice: true }, db => {
    db.is_practice = false
    db.tanks.clear()
  })

  expect started.contains("made-up records") and ended.contains("practice apart")
}

test "a practice season doesn't start while a hand-over is unanswered" {
  is_answered = each(false, true)
  var before = board(closed(if is_answered { asked() } else { handed() }))
  before.tanks.clear()
  expect broken_by("keeper", before, db => { db.is_practice = true })
    == if is_answered { "" } else { "the keeper keeps practice apart from real broods" }
}
