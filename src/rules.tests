// Plays random seasons through the real mutations, beside a keeper who has only slips of paper.
import calls { Edit, Seen }
import time { Date }
import server/backend
import server/saved_state
import ../share/club { Grade }
import ./awards
import ./brood_cards { Facts }
import ./cast { blank_board }
import ./nursery { SpawningForm }
import ./standings { ClubTotals, Standing }

// Kim is the keeper. They're in the order of their names.
type Person = ann | bo | cy | kim
type Kind = guppy | discus

table Price | points: Int | bonus: Int {
  easy      | 10          | 5
  moderate  | 20          | 10
  tricky    | 30          | 15
  expert    | 50          | 25
}

// How old the fry were when their slip was first handed in.
table Age         | days: Int {
  just_old_enough | 60
  too_young       | 59
  grown           | 200
}

table Wait | days: Int {
  a_day    | 1
  a_year   | 365
}

data Slip { breeder: Person, supplier: Person?, kind: Kind, age: Age }

type Deed =
  | correct(Person?, Kind, Age)
  | count
  | lose
  | delete
  | vouch
  | strike
  | add_supplier(Person?)

// A number picks one of the slips that have been handed in. Most deeds by just anyone are refused,
// so `properly` has one done by whoever's job it is.
type Step =
  | raise(Slip)
  | attempt(Person, Deed, u8)
  | properly(Deed, u8)
  | vouch_for_all(Person)
  | add_supplier_to_all(Person)
  | regrade(Kind, Price)
  | wait(Wait)
  | leave_or_return(Person)

type Mark = uncounted | counted | lost | ticked(Price, year: Int) | crossed_out

data Filed {
  id: Text,
  slip: Slip,
  filed_on: Int,
  mark: Mark = :uncounted,
  voucher: Person? = none,
  supplier_added_on: Int? = none,
}

// Days are counted from here, so that the year soon ends. Noon is the same day in London and UTC.
const opening = Date { year: 2027, month: 12, day: 30 }.start_of_day() + 12h
const fry = 9

test "the standings agree with a paper record of any season" (steps: List<Step>) {
  play_season(steps)
}

test "the standings agree with a paper record of a long season" (steps: [Step; 40]) {
  set_time_limit(120s)
  play_season(steps)
}

fn play_season(steps: [Step]) {
  var season = Season { db: blank_board(Person.all.map(person => person.name)) }
  for step in steps {
    season.take_step(step)
    season.compare_board(none)
    season.compare_latest()
  }

  for year in 2027..=season.paper.year() { season.compare_board(year) }
  for person in Person.all {
    season.compare_score_sheet(person)
    season.compare_vouch_list(person)
  }

  for filed in season.paper.pile { season.compare_story(filed) }
}

// ## The paper record

type Paper {
  pile: List<Filed> = [],
  prices: List<Price> = [:easy, :expert],  // by kind
  leavers: Set<Person> = Set(),
  spike: List<Text> = [],  // The id of each slip that's ticked goes on top, which is first.
  day: Int = 0,
}

data Row {
  name: Text,
  place: Int = 0,
  points: Int = 0,
  bonus: Int = 0,
  total: Int = 0,
  shoal: List<Text> = [],
}

fn Paper.year(self) -> Int { Int(time.date(opening + 24h * @day).year) }

fn Paper.allows(self, person: Person, deed: Deed, filed: Filed) -> Bool {
  Slip { breeder, supplier, age, .. } = filed.slip
  is_theirs = person == breeder and filed.mark is :uncounted | :counted
  match deed {
    :correct(new_supplier, _, _) => is_theirs and new_supplier != breeder
    :count => is_theirs and age.days + @day - filed.filed_on >= 60
    :lose => is_theirs
    :delete => is_theirs or (person == breeder and filed.mark is :lost)
    :strike => person is :kim and filed.mark is :ticked(_, _)
    :vouch => @needs_a_vouch(filed) and person != breeder and supplier != person
    :add_supplier(chosen) => person is :kim
      and filed.mark is :ticked(_, _)
      and supplier is none
      and chosen is not none
      and chosen != breeder
      and chosen != filed.voucher
  }
}

fn Paper.needs_a_vouch(self, filed: Filed) -> Bool {
  Slip { breeder, kind, .. } = filed.slip
  filed.mark is :counted
    and not @leavers.has(breeder)
    and not @ticked(none).any(it => it.slip.breeder == breeder and it.slip.kind == kind)
}

fn Paper.record(edit self, person: Person, deed: Deed, at: Int) {
  Filed { id, slip, .. } = copy @pile[at]
  match deed {
    :correct(supplier, kind, age) => {
      if age != slip.age { @pile[at].mark = :uncounted }
      @pile[at].slip = Slip { breeder: slip.breeder, supplier, kind, age }
    }
    :count => @pile[at].mark = :counted
    :lose => @pile[at].mark = :lost
    :delete => _ = @pile.remove(at)
    :vouch => {
      @pile[at].mark = :ticked(@prices[Int(slip.kind)], @year())
      @pile[at].voucher = person
      @spike.insert(0, id)
    }
    :add_supplier(supplier) => {
      @pile[at].slip.supplier = supplier
      @pile[at].supplier_added_on = @day
    }
    :strike => {
      @pile[at].mark = :crossed_out
      @spike.retain(other => other != id)
    }
  }
}

fn Paper.ticked(self, year: Int?) -> List<Filed> {
  @pile.filter(it => it.mark is :ticked(_, ticked_in) and (year is none or year == ticked_in))
}

fn Paper.tally(self, person: Person, year: Int?) -> Row {
  var row = Row { name: person.name }
  for filed in @ticked(year) {
    :ticked(price, _) = filed.mark else never
    if filed.slip.supplier == person { row.bonus += price.bonus }
    if filed.slip.breeder == person {
      row.points += price.points
      row.shoal.push(filed.slip.kind.name)
    }
  }

  row.total = row.points + row.bonus
  row
}

fn Paper.rows(self, year: Int?) -> List<Row> {
  listed = Person.all.filter(it => not @leavers.has(it) or @tally(it, year).total > 0)
  var rows = listed.map(it => @tally(it, year)).sorted_by(row => -row.total)
  for at in 0..rows.size {
    is_tied = at > 0 and rows[at].total == rows[at - 1].total
    rows[at].place = if is_tied { rows[at - 1].place } else { at + 1 }
  }

  rows
}

// ## The real board beside it

type Season { db: State, paper: Paper = Paper {}, changes: Int = 0 }

fn Season.take_step(edit self, step: Step) {
  slips = @paper.pile.size
  match step {
    :raise(slip) => @raise(slip)
    :vouch_for_all(person) => for at in 0..slips { @attempt(person, :vouch, at) }
    :add_supplier_to_all(supplier) => for at in 0..slips {
      @attempt(:kim, :add_supplier(supplier), at)
    }
    :attempt(person, deed, pick) => if slips > 0 { @attempt(person, deed, pick % slips) }
    :properly(deed, pick) => if slips > 0 {
      breeder = @paper.pile[pick % slips].slip.breeder
      @attempt(
        if deed is :vouch | :strike | :add_supplier(_) { :kim } else { breeder },
        deed,
        pick % slips,
      )
    }
    :wait(wait) => @paper.day += wait.days

    // A test can't make a `Staff` for these two mutations, so it edits their rows. Scenes call
    // them.
    :regrade(kind, price) => {
      @paper.prices[Int(kind)] = price
      _ = @db.catalog.update(kind.name, it => { it.grade = Grade.from_name(price.name) else never })
    }
    :leave_or_return(person) => {
      is_leaving = @paper.leavers.add(person)
      if not is_leaving { _ = @paper.leavers.swap_remove(person) }
      _ = @db.profiles.update(person.name, it => { it.has_left = is_leaving })
    }
  }
}

fn Season.raise(edit self, slip: Slip) {
  filed_on = @paper.day
  is_saved = @change(slip.breeder, (db, tx) => {
    _ = nursery.log(edit db, edit tx, form_for(slip, filed_on))
  })

  todays = @paper.pile.count(it => it.slip.breeder == slip.breeder and it.filed_on == filed_on)
  expect is_saved == (slip.supplier != slip.breeder and todays < 200)
  if not is_saved { return }

  id = @db.broods.all().keys().last() else never
  @paper.pile.push(Filed { id, slip, filed_on })
  @attempt(slip.breeder, :count, @paper.pile.size - 1)
}

fn Season.attempt(edit self, person: Person, deed: Deed, at: Int) {
  filed = copy @paper.pile[at]
  seen = Seen.of(Facts(filed.id, @db.broods.get(filed.id) else never))
  is_saved = @change(person, (db, tx) => match deed {
    :correct(supplier, kind, age) => {
      corrected = form_for(Slip { breeder: person, supplier, kind, age }, filed.filed_on)
      change = Edit.of(form_for(filed.slip, filed.filed_on), corrected)
      _ = nursery.correct(edit db, edit tx, filed.id, change)
    }
    :count => nursery.count(edit db, edit tx, seen, fry)
    :lose => nursery.mark_lost(edit db, edit tx, seen)
    :delete => nursery.delete(edit db, edit tx, seen)
    :vouch => awards.vouch(edit db, edit tx, seen)
    :strike => awards.strike(edit db, edit tx, seen, "Hybrids")
    :add_supplier(supplier) =>
      awards.add_supplier(edit db, edit tx, seen, supplier.map(it => Text(it.name)))
  })

  expect is_saved == @paper.allows(person, deed, filed)
  if is_saved { @paper.record(person, deed, at) }
  expect @db.broods.size() == @paper.pile.size
}

// Returns whether the mutation was accepted, in which case the rules have to let it through too.
fn Season.change<E>(edit self, person: Person, mutate: fn(edit State, edit Tx) fails E) -> Bool {
  @changes += 1
  role = if person is :kim { roles.Role.keeper } else { roles.Role.member }
  var after = copy @db, tx = saved_state.fake_tx(person.name, @now(), role.rank())
  mutate(edit after, edit tx) catch _ { return false }
  saved_state.run_rules(@db, after, edit tx)
  expect tx.broken_rule is none
  @db = after
  true
}

fn Season.now(self) -> Moment { opening + 24h * @paper.day + 1ms * @changes }

fn form_for(slip: Slip, filed_on: Int) -> SpawningForm {
  SpawningForm {
    species_id: slip.kind.name,
    supplier_id: slip.supplier.map(person => Text(person.name)),
    hatched_on: time.date(opening + 24h * (filed_on - slip.age.days)),
  }
}

fn Season.compare_board(self, year: Int?) {
  (board, ticked) = (standings.board(backend.fake_user("ann"), @db, year), @paper.ticked(year))
  expect board.standings.map(row_of) == @paper.rows(year)
  expect board.totals == ClubTotals {
    broods: ticked.size,
    species: Kind.all.count(kind => ticked.any(it => it.slip.kind == kind)),
    fry: fry * ticked.size,
    from_club_stock: ticked.count(it => it.slip.supplier is not none),
  }

  var years = List<Int>()
  for past in reverse 2027..=@paper.year() {
    if not @paper.ticked(past).is_empty() { years.push(past) }
  }

  expect board.years == years
}

fn Season.compare_latest(self) {
  expect standings.latest(backend.fake_user("ann"), @now(), @db).map(it => it.id)
    == @paper.spike[..min(5, @paper.spike.size)]
}

fn Season.compare_score_sheet(self, person: Person) {
  sheet = standings.score_sheet(backend.fake_user("ann"), @now(), @db, person.name)
  tally = @paper.tally(person, none)
  expect Row { ..row_of(sheet.standing), place: 0 } == tally
  expect sheet.bred.map(card => card.listed.id) == tally.shoal
  expect sheet.bred.sum(card => card.vouch?.points else 0) == tally.points
  expect sheet.supplied.sum(card => card.vouch?.bonus else 0) == tally.bonus

  // Someone with no points is shown no place.
  expect tally.total == 0 or @paper.rows(none).has(row_of(sheet.standing))
}

fn Season.compare_vouch_list(self, person: Person) {
  (user, waiting) =
    (backend.fake_user(person.name), @paper.pile.filter(it => @paper.needs_a_vouch(it)))
  expect brood_cards.waiting(user, @now(), @db).map(it => it.id).sorted()
    == waiting.map(it => it.id)
  expect brood_cards.chores(user, @now(), @db).to_vouch_for
    == waiting.count(it => @paper.allows(person, :vouch, it))
}

fn Season.compare_story(self, filed: Filed) {
  card = brood_cards.one(backend.fake_user("ann"), @now(), @db, filed.id)
  expect card.supplier?.id == filed.slip.supplier.map(it => Text(it.name))
  expect card.supplier_added.map(it => "{it.keeper.id} on {it.day}")
    == filed.supplier_added_on.map(day => "kim on {time.date(opening + 24h * day)}")
}

fn row_of(standing: Standing) -> Row {
  Standing { member, place, points, bonus, total, shoal } = standing
  Row { name: member.name, place, points, bonus, total, shoal: shoal.map(it => it.id) }
}
