// Who keeps which species. A member's tank has fish if they've made a report for it, which is an
// entry of stock or a brood, since they last said "I no longer keep it". They keep the species if
// their tank has fish and they're still in the club.
//
// Ask `keeps` about one member, and `owners_of_species` about the whole club. `has_fish` is for
// what a change to a tank does, whether or not its owner has left. For claims, `shows_keeping` is
// the spec of `keeps`, and `shows_fish` of `has_fish`. Only this file reads a tank's `stopping`.
import ./account { Member }
import ./brood { Brood }
import ./names
import ./state { State }
import ./tank { Entry, MemberId, Report, SpeciesId, Stopping, Tank, TankKey, owner_of }

// ## One member

pub fn keeps(db: State, key: TankKey) -> Bool {
  claim result == shows_keeping(db, key)

  db.is_active(owner_of(key)) and has_fish(db, key)
}

// With `without`, it answers as if that report had been taken back.
pub fn has_fish(db: State, key: TankKey, without: Report? = none) -> Bool {
  claim result == shows_fish(db, key, without)

  tank = db.tanks.get(key) else Tank {}
  if tank.entries.any(it => without != :entry(it) and counts_entry(tank, it)) { return true }
  for row in db.broods.all_with_key(it => it.tank, key) {
    if without != :brood(row.key()) and counts_brood(tank, row.key(), row.value()) { return true }
  }

  false
}

fn counts_entry(tank: Tank, entry: Entry) -> Bool {
  stopping = tank.stopping else return true
  stopping.since.has(:entry(entry))
}

fn counts_brood(tank: Tank, id: Text, saved: Brood) -> Bool {
  stopping = tank.stopping else return true
  saved.number > stopping.last_brood_number or stopping.since.has(:brood(id))
}

// ## The whole club

// It's unknown for someone who has neither bred the species nor said that they keep it.
pub type Keeping = keeps | stopped | left_club | unknown

// `kept_by` is in the order of its names. `ever` has the id of everyone who has a report.
pub data Owners { kept_by: List<Member>, ever: Set<Text> }

pub fn owners_of_species(db: State, species_id: Text) -> Owners {
  claim lists_who_keeps(result.kept_by, db, species_id)

  ids = reporters_of(db, species_id)
  var kept_by = List<Member>(), ever = Set<Text>()
  for at, id in ids {
    invariant every done in 0..at { ever.has(ids[done]) }
    invariant every other: Text {
      kept_by.count(it => it.id == other)
        == if ever.has(other) and shows_keeping(db, (SpeciesId(species_id), MemberId(other))) {
          1
        } else {
          0
        }
    }

    if ever.add(id) and keeps(db, (SpeciesId(species_id), MemberId(id))) {
      kept_by.push(account.member(db, id))
    }
  }

  kept_by.sort_by(member => names.key_of(member.name))
  Owners { kept_by, ever }
}

// A member's id may come more than once.
fn reporters_of(db: State, species_id: Text) -> List<Text> {
  claim every id: Text {
    if shows_fish(db, (SpeciesId(species_id), MemberId(id)), none) { result.has(id) }
  }

  broods = db.broods.all_with_key(it => it.species, species_id).values()
  tanks = db.tanks.all().under(SpeciesId(species_id)).to_list()
  stocked = tanks.filter(row => not row.1.entries.is_empty())
  broods.map(saved => copy saved.breeder_id) + stocked.map(row => Text(owner_of(row.0)))
}

// A map asks this for every tank, so it doesn't read the rows again.
pub fn Owners.keeping_of(self, db: State, member_id: Text) -> Keeping {
  if @kept_by.any(it => it.id == member_id) { return :keeps }
  if not db.is_active(member_id) { return :left_club }
  if @ever.has(member_id) { :stopped } else { :unknown }
}

// ## What a member says
// A brood needs nothing here, since its number tells whether it came after a stop.

// An entry that the tank already has isn't added twice, but still overrides a stop.
pub fn add_entry(edit tank: Tank, entry: Entry) {
  if not tank.entries.has(entry) { tank.entries.push(entry) }
  if edit tank.stopping is some(stopping) and not stopping.since.has(:entry(entry)) {
    stopping.since.push(:entry(entry))
  }
}

pub fn remove_entry(edit tank: Tank, mistake: Entry) {
  tank.entries.retain(it => it != mistake)
  if edit tank.stopping is some(stopping) { stopping.since.retain(it => it != :entry(mistake)) }
}

// "I no longer keep it", or "I still keep it".
pub fn set_stopped(edit tank: Tank, has_stopped: Bool, last_brood_number: Int) {
  tank.stopping = if has_stopped { Stopping { last_brood_number } } else { none }
}

// ## What the claims mean
// These read the rows, and use no index or helper from above, so that they'd notice a slip in one.

pub spec fn shows_keeping(db: State, key: TankKey) -> Bool {
  opaque

  db.profiles.row(owner_of(key))?.has_left == false and shows_fish(db, key, none)
}

pub spec fn shows_fish(db: State, key: TankKey, without: Report?) -> Bool {
  tank = db.tanks.row(key) else Tank {}
  (any it in tank.entries {
    without != :entry(it) and if tank.stopping is some(stop) { stop.since.has(:entry(it)) }
  })
    or any id: Text {
      db.broods.row(id) is some(saved)
        and (SpeciesId(saved.spawning.species_id), MemberId(saved.breeder_id)) == key
        and without != :brood(id)
        and if tank.stopping is some(stop) {
          saved.number > stop.last_brood_number or stop.since.has(:brood(id))
        }
    }
}

// The warnings count this list, so it has to have each of them just once.
pub spec fn lists_who_keeps(members: [Member], db: State, species_id: Text) -> Bool {
  every id: Text {
    members.count(it => it.id == id)
      == if shows_keeping(db, (SpeciesId(species_id), MemberId(id))) { 1 } else { 0 }
  }
}
