// These tests break each rule on purpose. The mutations never do, so nothing else would notice if a
// rule were weakened or removed.
import time { Date }
import ./brood { Award, Brood, Spawning, Stage, Strike, SupplierAdded }
import ./cast { blank_board, broken_by, march_1, tank_of }
import ./catalog
import ./profile { Profile }
import ./species { Species }
import ./standard_species { Standard }
import ./tank { Entry, Stopping, Tank }

const by_cy = Award { voucher_id: "cy", day: march_1, fry: 12, points: 10, bonus: 5, number: 1 }
const by_keeper = Strike { keeper_id: "keeper", day: march_1, reason: "They're hybrids." }

const with_supplier_added = Award {
  ..by_cy,
  supplier_added: SupplierAdded { keeper_id: "keeper", day: march_1 },
}

// Ann's brood from Bo's stock.
fn anns(species_id: Str, stage: Stage, days_old: Int = 60) -> Brood {
  hatched_on = march_1.plus_days(-days_old) else never
  spawning = Spawning { species_id, supplier_id: "bo", hatched_on }
  Brood { breeder_id: "ann", spawning, logged_on: march_1, stage }
}

fn board() -> State {
  var db = blank_board()
  db.broods.put("growing", anns("guppy", :growing))
  db.broods.put("counted", anns("guppy", :counted(12)))
  db.broods.put("young", anns("guppy", :counted(12), days_old: 59))
  db.broods.put("confirmed", anns("platy", :confirmed(by_cy)))
  db.broods.put("repeat", anns("platy", :counted(12)))
  db.broods.put("struck", anns("guppy", :struck(by_cy, by_keeper)))
  db
}

fn broken_by_saving(user_id: Str, id: Str, saved: Brood, before: State = board()) -> Text {
  broken_by(user_id, before, db => {
    if saved.stage is :confirmed(_) { db.last_vouch_number += 1 }
    db.broods.put(id, saved)
  })
}

test "only the keeper changes someone else's profile" {
  leaver = Profile { name: "ann", has_left: true }
  expect broken_by("keeper", board(), db => db.profiles.put("ann", leaver)) == ""
  changed = each(leaver, Profile { name: "A" })
  expect broken_by("bo", board(), db => db.profiles.put("ann", changed)).contains("profile")
}

test "nobody renames another member" {
  renamed = Profile { name: "A" }
  expect broken_by("ann", board(), db => db.profiles.put("ann", renamed)) == ""
  expect broken_by("keeper", board(), db => db.profiles.put("ann", renamed)).contains("renames")
}

test "nobody takes a name that another member has" {
  var named = State {}
  named.profiles.put("ann", Profile { name: "Ann Lee" })
  named.profiles.put("bo", Profile { name: "Bo" })
  namesake = Profile { name: "ANN  lee" }
  expect broken_by("ann", named, db => db.profiles.put("ann", namesake)) == ""
  (user_id, id) = each(("bo", "bo"), ("keeper", "new"))
  expect broken_by(user_id, named, db => db.profiles.put(id, namesake)).contains("takes a name")
}

test "namesakes whom an earlier release saved can still be disabled or renamed" {
  var named = State {}
  for id in ["keeper", "second"] { named.profiles.put(id, Profile { name: "Awards Keeper" }) }
  (disabled, renamed) = (Profile { name: "Awards Keeper", has_left: true }, Profile { name: "Kim" })
  expect broken_by("keeper", named, db => db.profiles.put("second", disabled)) == ""
  expect broken_by("second", named, db => db.profiles.put("second", renamed)) == ""
}

test "only the keeper changes the species list" {
  dearer = Species { ..Standard.guppy.species(), grade: :expert }
  expect broken_by("keeper", board(), db => db.catalog.put("guppy", dearer)) == ""
  expect broken_by("ann", board(), db => db.catalog.put("guppy", dearer)).contains("species list")
}

test "no change lists a species twice" {
  twin = each(
    Species { ..Standard.guppy.species(), name: "Millionfish" },
    Species { ..Standard.guppy.species(), latin_name: "Lebistes reticulatus" },
  )
  id = each("new", "platy")
  expect broken_by("keeper", board(), db => db.catalog.put(id, twin)).contains("a species twice")
}

test "a species that an earlier release listed twice doesn't stop the board" {
  twin = Species { ..Standard.guppy.species(), latin_name: "Poecilia\u{a0}reticulata" }
  var listed = blank_board()

  // The store won't open on rows that conflict.
  expect not listed.catalog.has_conflict("twin", twin)
  listed.catalog.put("twin", twin)
  changed = each(
    Species { ..twin, grade: :expert },
    Species { ..twin, name: "Molly", latin_name: "Poecilia sphenops" },
  )
  expect catalog.twin_of(listed, "twin", changed) is none
  expect broken_by("keeper", listed, db => db.catalog.put("twin", changed)) == ""
}

// Which names count as the same can change between releases, so the store mustn't depend on it.
test "the store opens on any species and profiles, however alike" (
  listed: List<Species>,
  profiles: List<Profile>,
) {
  var db = State {}
  for number, row in listed + listed {
    expect not db.catalog.has_conflict("{number}", row)
    db.catalog.put("{number}", row)
  }

  for number, row in profiles + profiles {
    expect not db.profiles.has_conflict("{number}", row)
    db.profiles.put("{number}", row)
  }
}

test "only you say what's in your tanks" {
  stopped = Tank { stopping: Stopping {} }
  expect broken_by("ann", board(), db => db.tanks.put(tank_of("ann", "guppy"), stopped)) == ""
  expect broken_by("keeper", board(), db => db.tanks.put(tank_of("ann", "guppy"), stopped))
    .contains("your tanks")
}

test "an entry of stock stays until it alone is removed" {
  [first, second, third] =
    [1, 2, 3].map(day => Entry { supplier_id: "bo", day: march_1.with_day(day) }) else never
  var stocked = board()
  stocked.tanks.put(tank_of("ann", "guppy"), Tank { entries: [first, second] })
  expect broken_by_listing(stocked, [first, second, third]) == ""
  expect broken_by_listing(stocked, [second]) == ""
  for broken in [
    broken_by_listing(stocked, [second, third]),
    broken_by_listing(stocked, []),
    broken_by("ann", stocked, db => db.tanks.remove(tank_of("ann", "guppy"))),
  ] {
    expect broken.contains("entry of stock")
  }
}

fn broken_by_listing(before: State, entries: [Entry]) -> Text {
  broken_by("ann", before, db => db.tanks.put(tank_of("ann", "guppy"), Tank { entries }))
}

test "no new stock is dated before 1950, though a saved entry may be" {
  [ancient, too_early, earliest] = ["0026-03-01", "1949-12-31", "1950-01-01"].map(day => Entry {
    supplier_id: none,
    day: Date.parse(day) else never,
  }) else never

  var stocked = board()
  stocked.tanks.put(tank_of("ann", "guppy"), Tank { entries: [ancient] })
  expect broken_by_listing(stocked, [ancient, earliest]) == ""
  expect broken_by_listing(stocked, [ancient, too_early]).contains("before 1950")
}

test "a full tank can't grow, but one that's already overfull can shrink" {
  entries = List.filled_by(502, day => Entry { supplier_id: none, day: Date.from_day_number(day) })
  var overfull = board()
  overfull.tanks.put(tank_of("ann", "guppy"), Tank { entries })
  expect broken_by_listing(board(), entries[..500]) == ""
  expect broken_by_listing(board(), entries[..501]).contains("floods")
  expect broken_by_listing(overfull, entries[..501]) == ""
}

test "a day's broods are limited, and can't be put down to another day" {
  growing = anns("guppy", :growing)
  count = each(200, 201)
  broken = broken_by("ann", blank_board(), db => {
    for number in 0..count { db.broods.put("{number}", growing) }
  })

  expect broken == if count == 200 { "" } else { "no member floods the board" }
  misdated = Brood { ..growing, logged_on: march_1.with_day(2) }
  expect broken_by_saving("ann", "new", misdated).contains("floods")
}

test "only its breeder logs, changes or deletes an unconfirmed brood" {
  (id, other) = (each("new", "growing"), each("bo", "keeper"))
  lost = anns("guppy", :lost)
  expect broken_by_saving("ann", id, lost) == ""
  expect broken_by_saving(other, id, lost).contains("only its breeder")
  expect broken_by_saving("cy", "growing", Brood { ..lost, breeder_id: "cy" }).contains("only its")
  expect broken_by(other, board(), db => db.broods.remove("growing")).contains("only its breeder")
}

test "nobody vouches for a brood that earns them points" {
  expect broken_by_saving("cy", "counted", anns("guppy", :confirmed(by_cy))) == ""
  voucher_id = each("ann", "bo")
  vouched = anns("guppy", :confirmed(Award { ..by_cy, voucher_id }))
  expect broken_by_saving(voucher_id, "counted", vouched).contains("earns them points")
}

test "fry that are a day too young don't score" {
  vouched = anns("guppy", :confirmed(by_cy), days_old: 59)
  expect broken_by_saving("cy", "young", vouched).contains("too young")
}

// A release starts with a change from nothing to its saved rows.
test "a brood that's new to the board is tested for its voucher and its age" {
  var saved = blank_board()
  saved.broods.put(
    "unfair",
    anns("guppy", :confirmed(Award { ..by_cy, voucher_id: "bo" }), days_old: 59),
  )
  expect not rules.is_kept_by_each_brood(State {}, saved, rules.is_vouched_impartially)
  expect not rules.is_kept_by_each_brood(State {}, saved, rules.was_old_enough)
}

test "a member scores a species once" {
  expect broken_by_saving("cy", "repeat", anns("platy", :confirmed(by_cy))).contains("once")
}

test "no brood is confirmed while its breeder is disabled" {
  var before = board()
  (vouched, struck) = (anns("guppy", :confirmed(by_cy)), anns("platy", :struck(by_cy, by_keeper)))
  before.profiles.put("bo", Profile { name: "bo", has_left: true })
  expect broken_by_saving("cy", "counted", vouched, before) == ""
  before.profiles.put("ann", Profile { name: "ann", has_left: true })
  expect broken_by_saving("cy", "counted", vouched, before).contains("is disabled")
  expect broken_by_saving("keeper", "confirmed", struck, before) == ""
}

test "a vouch can't be forged, postdated or inflated" {
  award = each(
    Award { ..by_cy, voucher_id: "di" },
    Award { ..by_cy, day: march_1.with_day(2) },
    Award { ..by_cy, fry: 13 },
    Award { ..by_cy, points: 50 },
    Award { ..by_cy, bonus: 25 },
    with_supplier_added,
  )
  expect broken_by_saving("cy", "counted", anns("guppy", :confirmed(award))).contains("a vouch")
}

test "each new vouch has a higher number than the last" {
  later = State { ..board(), last_vouch_number: 1 }
  number = each(0..4)
  vouched = anns("guppy", :confirmed(Award { ..by_cy, number }))
  expect broken_by_saving("cy", "counted", vouched, later)
    == if number == 2 { "" } else { "each new vouch has a higher number than the last" }
  expect broken_by("cy", later, db => { db.last_vouch_number = 0 }).contains("higher number")
}

test "a vouch is for a counted brood, as its breeder wrote it" {
  vouched = anns("guppy", :confirmed(by_cy))
  expect broken_by_saving("cy", each("new", "growing", "young"), vouched).contains("a vouch")
}

test "only the keeper strikes out a confirmed brood, and nobody rewrites or deletes one" {
  struck = anns("platy", :struck(by_cy, by_keeper))
  expect broken_by_saving("keeper", "confirmed", struck) == ""

  struck_by_ann = anns("platy", :struck(by_cy, Strike { ..by_keeper, keeper_id: "ann" }))
  user_id = each("ann", "keeper")
  for broken in [
    broken_by_saving(user_id, "confirmed", struck_by_ann),
    broken_by_saving(user_id, "confirmed", Brood { ..struck, breeder_id: "di" }),
    broken_by_saving(user_id, "confirmed", anns("platy", :growing)),
    broken_by_saving(user_id, "struck", anns("guppy", :confirmed(by_cy))),
    broken_by(user_id, board(), db => db.broods.remove("confirmed")),
    broken_by(user_id, board(), db => db.broods.remove("struck")),
  ] {
    expect broken.contains("strikes it out")
  }
}

// Ann's confirmed discus, as they'd be with this supplier and award.
fn discus_from(supplier_id: Text?, award: Award) -> Brood {
  saved = anns("discus", :confirmed(award))
  Brood { ..saved, spawning: Spawning { ..saved.spawning, supplier_id } }
}

fn broken_by_changing(user_id: Str, was: Brood, now: Brood) -> Text {
  var before = blank_board()
  before.broods.put("discus", was)
  broken_by(user_id, before, db => db.broods.put("discus", now))
}

test "only the keeper adds a supplier, who can't be the voucher" {
  forgetful = discus_from(none, by_cy)
  expect broken_by_changing("keeper", forgetful, discus_from("bo", with_supplier_added)) == ""
  expect broken_by_changing("keeper", forgetful, discus_from("cy", with_supplier_added))
    .contains("earns them points")

  user_id = each("ann", "bo")
  by_member = Award { ..by_cy, supplier_added: SupplierAdded { keeper_id: user_id, day: march_1 } }
  expect broken_by_changing(user_id, forgetful, discus_from("bo", by_member))
    .contains("adds its supplier")
}

test "adding a supplier is signed and dated, and changes nothing else about the brood" {
  fair = discus_from("bo", with_supplier_added)
  changed = each(
    discus_from("bo", by_cy),
    discus_from(none, with_supplier_added),
    discus_from("bo", Award {
      ..by_cy,
      supplier_added: SupplierAdded { keeper_id: "di", day: march_1 },
    }),
    discus_from("bo", Award {
      ..by_cy,
      supplier_added: SupplierAdded { keeper_id: "keeper", day: march_1.with_day(2) },
    }),
    discus_from("bo", Award { ..with_supplier_added, bonus: 25 }),
    discus_from("bo", Award { ..with_supplier_added, points: 50 }),
    discus_from("bo", Award { ..with_supplier_added, day: march_1.with_day(2) }),
    discus_from("bo", Award { ..with_supplier_added, number: 2 }),
    Brood { ..fair, breeder_id: "di" },
    Brood { ..fair, spawning: Spawning { ..fair.spawning, note: "From Bo" } },
    Brood { ..fair, stage: :struck(with_supplier_added, by_keeper) },
  )
  expect broken_by_changing("keeper", discus_from(none, by_cy), changed)
    .contains("adds its supplier")
}

test "a supplier is never changed or removed, nor added to a struck or an unconfirmed brood" {
  (added, forgetful) = (discus_from("bo", with_supplier_added), discus_from(none, by_cy))
  expect broken_by_changing(
    "keeper",
    added,
    anns("discus", :struck(with_supplier_added, by_keeper)),
  ) == ""

  struck = Brood { ..forgetful, stage: :struck(by_cy, by_keeper) }
  for (was, now) in [
    (added, discus_from("di", with_supplier_added)),
    (discus_from("bo", by_cy), discus_from("di", with_supplier_added)),
    (added, forgetful),
    (added, anns("discus", :struck(by_cy, by_keeper))),
    (struck, anns("discus", :struck(with_supplier_added, by_keeper))),
    (struck, added),
  ] {
    expect broken_by_changing("keeper", was, now).contains("adds its supplier")
  }

  counted = Brood { ..forgetful, stage: :counted(12) }
  expect broken_by_changing("keeper", counted, anns("discus", :counted(12))).contains("its breeder")
}

test "a supplier who is added, and the keeper who added them, exist and aren't removed" {
  var before = blank_board()
  before.broods.put("discus", discus_from(none, by_cy))
  added = discus_from("bo", with_supplier_added)
  missing = each("bo", "keeper")
  before.profiles.remove(missing)
  expect broken_by("keeper", before, db => db.broods.put("discus", added)).contains("names exists")

  before = blank_board()
  before.broods.put("discus", added)
  expect broken_by("keeper", before, db => db.profiles.remove(missing)).contains("isn't removed")
}

test "the keeper keeps practice apart from real broods" {
  practice = State { ..board(), is_practice: true }
  expect broken_by("keeper", blank_board(), db => { db.is_practice = true }) == ""
  expect broken_by("keeper", practice, db => { db = blank_board() }) == ""

  var stocked = blank_board()
  stocked.tanks.put(tank_of("ann", "guppy"), Tank {
    entries: [Entry { supplier_id: none, day: march_1 }],
  })

  for broken in [
    broken_by("ann", State {}, db => { db.is_practice = true }),
    broken_by("keeper", board(), db => { db.is_practice = true }),
    broken_by("keeper", stocked, db => { db.is_practice = true }),
    broken_by("keeper", practice, db => { db.is_practice = false }),
  ] {
    expect broken.contains("practice")
  }
}

test "starting or ending practice leaves real profiles and the species list alone" {
  before = State { ..blank_board(), is_practice: each(false, true) }
  var after = State { ..copy before, is_practice: not before.is_practice }
  match each(0..3) {
    0 => after.profiles.remove("ann")
    1 => after.profiles.put("ann", Profile { name: "ann", has_left: true })
    else => after.catalog.put("guppy", Species { ..Standard.guppy.species(), grade: :expert })
  }

  expect broken_by("keeper", before, db => { db = copy after }).contains("leaves real profiles")
}

fn broken_by_loading(sample: Brood, tank_owner_id: Str = "sample-a") -> Text {
  broken_by("keeper", blank_board(), db => {
    db.is_practice = true
    for id in ["sample-a", "sample-b"] { db.profiles.put(id, Profile { name: id }) }
    db.broods.put("sample", sample)
    db.tanks.put(tank_of(tank_owner_id, "guppy"), Tank { stopping: Stopping {} })
  })
}

test "made-up records name no real member, and earn the usual points" {
  award = Award { ..by_cy, voucher_id: "sample-b" }
  from_bo = Brood { ..anns("guppy", :confirmed(award)), breeder_id: "sample-a" }
  fair = Brood { ..from_bo, spawning: Spawning { ..from_bo.spawning, supplier_id: none } }
  expect broken_by_loading(fair) == ""
  for broken in [
    broken_by_loading(fair, tank_owner_id: "ann"),
    broken_by_loading(from_bo),
    broken_by_loading(Brood { ..fair, breeder_id: "ann" }),
    broken_by_loading(Brood { ..fair, stage: :confirmed(by_cy) }),
    broken_by_loading(Brood { ..fair, stage: :confirmed(Award { ..award, points: 50 }) }),
    broken_by_loading(Brood { ..fair, stage: :confirmed(Award { ..award, bonus: 25 }) }),
  ] {
    expect broken.contains("made-up records")
  }
}

test "each member and species that a brood or a tank names exists" {
  growing = anns("guppy", :growing)
  from_nobody = Brood {
    ..copy growing,
    spawning: Spawning { ..copy growing.spawning, supplier_id: "nobody" },
  }

  by_nobody = anns("guppy", :confirmed(Award { ..by_cy, voucher_id: "nobody" }))
  var no_keeper = board()
  no_keeper.profiles.remove("keeper")
  for broken in [
    broken_by_saving("ann", "new", anns("shark", :growing)),
    broken_by_saving("ann", "new", from_nobody),
    broken_by_saving("nobody", "new", Brood { ..growing, breeder_id: "nobody" }),
    broken_by_saving("nobody", "counted", by_nobody),
    broken_by(
      "keeper",
      no_keeper,
      db => db.broods.put("confirmed", anns("platy", :struck(by_cy, by_keeper))),
    ),
    broken_by("ann", board(), db => db.tanks.put(tank_of("ann", "shark"), Tank {})),
    broken_by("nobody", board(), db => db.tanks.put(tank_of("nobody", "guppy"), Tank {})),
    broken_by_listing(board(), [Entry { supplier_id: "nobody", day: march_1 }]),
  ] {
    expect broken.contains("names exists")
  }
}

test "a member whom a brood or a tank names isn't removed" {
  var before = board()
  for id in ["ed", "flo"] { before.profiles.put(id, Profile { name: id }) }
  before.tanks.put(tank_of("di", "ram"), Tank {
    entries: [Entry { supplier_id: "ed", day: march_1 }],
  })

  expect broken_by("keeper", before, db => db.profiles.remove("flo")) == ""

  // Each of these is named in just one way.
  named = each("ann", "bo", "cy", "keeper", "di", "ed")
  expect broken_by("keeper", before, db => db.profiles.remove(named)).contains("isn't removed")
}

test "a species is never taken off the list" {
  expect broken_by("keeper", board(), db => db.catalog.remove("ram")).contains("never taken off")
}
