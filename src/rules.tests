// Plays random seasons through the real mutations, beside a keeper who has only slips of paper.
import calls { Seen }
import server/saved_state
import ./awards
import ./brood_cards { Facts }
import ./nursery { Entry }
import ./standard_species
import ./standings
import ./state { Profile }

// Kim is the keeper.
type Person = ann | bo | kim

table Kind | points: Int | bonus: Int {
  guppy    | 10          | 5
  discus   | 50          | 25
}

table Age         | days: Int {
  just_old_enough | 60
  too_young       | 59
  grown           | 200
}

data Slip { breeder: Person, supplier: Person?, kind: Kind, age: Age }

// A number picks one of the slips that have been handed in.
type Step = raise(Slip) | vouch(Person, u8) | strike(Person, u8)

type Mark = unmarked | ticked | crossed_out
data Filed { id: Text, slip: Slip, mark: Mark = :unmarked }

const opening = time.Date { year: 2027, month: 3, day: 1 }.start_of_day()

test "the standings agree with a paper record of any season" (steps: List<Step>) {
  var db = State {}, pile = List<Filed>()
  standard_species.add_all(edit db)
  for person in Person.all { db.profiles.put(person.name, Profile { name: "Someone" }) }
  for number, step in steps { take_step(edit db, edit pile, step, opening + 1s * number) }

  ranked = standings.rank(db, standings.confirmed(db))
  for person in Person.all {
    expect ranked.first_where(it => it.member.id == person.name)?.total == paper_total(pile, person)
  }
}

fn take_step(edit db: State, edit pile: List<Filed>, step: Step, at: Moment) {
  match step {
    :raise(slip) => if slip.supplier != slip.breeder {
      pile.push(Filed { id: raise(edit db, slip, at), slip })
    }
    _ if pile.is_empty() => {}
    :vouch(person, pick) => {
      filed = copy pile[pick % pile.size]
      var tx = tx_for(person, at)
      is_refused = awards.vouch(edit db, edit tx, seen(db, filed.id)) fails _
      expect is_refused != may_vouch(pile, filed, person)
      if not is_refused { pile[pick % pile.size].mark = :ticked }
    }
    :strike(person, pick) => {
      edit filed = pile[pick % pile.size]
      var tx = tx_for(person, at)
      is_refused = awards.strike(edit db, edit tx, seen(db, filed.id), "Hybrids") fails _
      expect is_refused != (person is :kim and filed.mark is :ticked)
      if not is_refused { filed.mark = :crossed_out }
    }
  }
}

fn raise(edit db: State, slip: Slip, at: Moment) -> Text {
  var tx = tx_for(slip.breeder, at)
  id = nursery.log(edit db, edit tx, Entry {
    species_id: slip.kind.name,
    supplier_id: slip.supplier.map(person => Text(person.name)),
    hatched_on: time.date(opening - 24h * slip.age.days),
  })

  expect (nursery.count(edit db, edit tx, seen(db, id), 9) fails _) == (slip.age is :too_young)
  id
}

fn tx_for(person: Person, at: Moment) -> Tx {
  saved_state.fake_tx(person.name, at, if person is :kim { roles.Role.keeper.rank() } else { 0 })
}

fn seen(db: State, id: Str) -> Seen<Facts> { Seen.of(Facts(id, db.broods.get(id) else never)) }

fn may_vouch(pile: [Filed], filed: Filed, person: Person) -> Bool {
  Slip { breeder, supplier, kind, age } = filed.slip
  filed.mark is :unmarked
    and age is not :too_young
    and person != breeder
    and supplier != person
    and not pile.any(
      it => it.mark is :ticked and it.slip.breeder == breeder and it.slip.kind == kind
    )
}

fn paper_total(pile: [Filed], person: Person) -> Int {
  var total = 0
  for filed in pile.filter(it => it.mark is :ticked) {
    if filed.slip.breeder == person { total += filed.slip.kind.points }
    if filed.slip.supplier == person { total += filed.slip.kind.bonus }
  }

  total
}
