// Plays random afternoons through the real mutations, beside a steward who has only a clipboard.
// The clipboard counts its free bags and calls the next in the queue, which an Offer never does.
import server/backend
import server/saved_state { Tx }
import ./cast { blank_board }
import ./closing
import ./lines
import ./offer_cards { OfferCard }
import ./profile { Profile }
import ./state { State }
import ./swap
import ./tank { Entry }
import ./tanks

type Person = ann | bo | cy | di
type Kind = guppy | discus
type Bags = Int where 1 <= it <= 3
type Deed = cancel | turn_down | hand_over | confirm | deny | dismiss

// A number picks one of the latest offers or requests. Most deeds by just anyone are refused, so
// `properly` has one done by whoever's job it is, and `rush` has everyone ask.
type Step =
  | offer(Person, Kind, Bags)
  | withdraw(Person, u8)
  | ask(Person, u8)
  | rush(u8)
  | attempt(Person, Deed, u8)
  | properly(Deed, u8)
  | hand_all_over
  | answer_all(is_received: Bool)
  | own_tanks(Person, Kind, Word)
  | leave_or_return(Person)
  | next_day

type Word = enter | remove_entry | stop | still_keep

test "the swap table agrees with a clipboard" (steps: List<Step>) { play_afternoon(steps) }

test "the swap table agrees with a clipboard on a long afternoon" (steps: [Step; 60]) {
  set_time_limit(120s)
  play_afternoon(steps)
}

fn play_afternoon(steps: [Step]) {
  var club = Club { db: blank_board(Person.all.map(person => person.name)) }
  opening: List<Step> = [
    :own_tanks(:ann, :guppy, :enter), :own_tanks(:cy, :guppy, :enter),
    :own_tanks(:bo, :discus, :enter), :offer(:bo, :discus, 2),
  ]

  for step in opening + steps {
    club.take_step(step)
    for person in Person.all { club.compare(person) }
  }
}

// ## The clipboard

type Mark = queued | reserved | handed_over(Date) | received | ended(Ending) | rubbed_out

data Sheet { id: Text, giver: Person, kind: Kind, bags: Int, free: Int, is_open: Bool = true }
data Slip { sheet: Int, number: Int, asker: Person, mark: Mark = :queued }

// Sheets and slips are in the order that they were written.
type Clipboard { sheets: List<Sheet> = [], slips: List<Slip> = [], leavers: Set<Person> = Set() }

fn Slip.is_standing(self) -> Bool { @mark is not (:ended(_) | :rubbed_out) }

fn Clipboard.allows(self, person: Person, deed: Deed, slip: Slip) -> Bool {
  person == @whose_job(deed, slip) and match deed {
    :cancel | :turn_down => slip.mark is :queued | :reserved
    :hand_over => slip.mark is :reserved
    :confirm | :deny => slip.mark is :handed_over(_)
    :dismiss => slip.mark is :ended(_)
  }
}

fn Clipboard.whose_job(self, deed: Deed, slip: Slip) -> Person {
  if deed is :turn_down | :hand_over { @sheets[slip.sheet].giver } else { slip.asker }
}

fn Clipboard.finish(edit self, at: Int, mark: Mark) {
  if @slips[at].mark is :reserved | :handed_over(_) { @sheets[@slips[at].sheet].free += 1 }
  @slips[at].mark = mark
}

fn Clipboard.close(edit self, sheet: Int, why: Ending) {
  @sheets[sheet].is_open = false
  for edit slip in @slips {
    if slip.sheet == sheet and slip.mark is :queued | :reserved { slip.mark = :ended(why) }
  }
}

// What the steward does after every step.
fn Clipboard.tidy(edit self, keeps: fn(Person, Kind) -> Bool) {
  for at, sheet in copy @sheets {
    if not sheet.is_open { continue }
    if @leavers.has(sheet.giver) {
      @close(at, :giver_left)
    } else if not keeps(sheet.giver, sheet.kind) {
      @close(at, :no_longer_kept)
    } else if @slips.count(it => it.sheet == at and it.mark is :received) == sheet.bags {
      @close(at, :all_gone)
    }
  }

  for at, slip in copy @slips {
    if @leavers.has(slip.asker) and slip.mark is :queued | :reserved {
      @finish(at, :ended(:asker_left))
    }
  }

  for at, slip in copy @slips {
    if slip.mark is :queued and @sheets[slip.sheet].free > 0 {
      @sheets[slip.sheet].free -= 1
      @slips[at].mark = :reserved
    }
  }
}

fn Clipboard.describe(self, at: Int) -> Text {
  var text = "{@sheets[at].id} has {@sheets[at].free} free:", place = 0
  for slip in @slips {
    if slip.sheet != at or not slip.is_standing() { continue }
    if slip.mark is :queued { place += 1 }
    text += " {slip.asker.name} " + match slip.mark {
      :queued => "{place}"
      :reserved => "reserved"
      :handed_over(day) => "{day}"
      else => "received"
    }
  }

  text
}

fn describe(card: OfferCard) -> Text {
  "{card.id} has {card.free_bags} free:"
    + card.requests
      .map(
        it => " {it.asker.name} " + match it.turn {
          :queued(place) => "{place}"
          :reserved => "reserved"
          :handed_over(day) => "{day}"
          :received => "received"
        }
      )
      .join("")
}

// ## Doing each step to both

// Noon is the same day in London and UTC.
type Club {
  db: State,
  paper: Clipboard = Clipboard {},
  now: Moment = Date { year: 2027, month: 3, day: 1 }.start_of_day() + 12h,
}

// Who keeps what has its own model, in keeping.tests, so the steward reads it off the page.
fn line_of(db: State, person: Person, kind: Kind) -> lines.Line {
  lines.one(backend.fake_user(person.name), db, kind.name)
}

// Returns whether the call was accepted. One that's refused has to change nothing.
fn Club.call<E>(edit self, person: Person, mutation: fn(edit State, edit Tx) fails E) -> Bool {
  @now += 1s
  var tx = saved_state.fake_tx(person.name, @now)
  before = copy @db
  mutation(edit @db, edit tx) catch _ {
    expect @db.offers.all().to_list() == before.offers.all().to_list()
    expect @db.tanks.all().to_list() == before.tanks.all().to_list()
    return false
  }

  true
}

fn recent(pick: u8, size: Int) -> Int? {
  if size == 0 { none } else { size - 1 - pick % min(size, 6) }
}

fn Club.take_step(edit self, step: Step) {
  match step {
    :offer(person, kind, bags) => @offer(person, kind, bags)
    :withdraw(person, pick) => @withdraw(person, recent(pick, @paper.sheets.size) else return)
    :ask(person, pick) => @ask(person, recent(pick, @paper.sheets.size) else return)
    :rush(pick) => for person in Person.all { @take_step(:ask(person, pick)) }
    :attempt(person, deed, pick) =>
      @attempt(person, deed, recent(pick, @paper.slips.size) else return)
    :properly(deed, pick) => @do_properly(deed, recent(pick, @paper.slips.size) else return)
    :hand_all_over => for at in 0..@paper.slips.size { @do_properly(:hand_over, at) }
    :answer_all(is_received) => for at in 0..@paper.slips.size {
      @do_properly(if is_received { :confirm } else { :deny }, at)
    }
    :own_tanks(person, kind, word) => @say(person, kind, word)
    :leave_or_return(person) => {
      has_left = @paper.leavers.add(person)
      if not has_left { _ = @paper.leavers.swap_remove(person) }
      @db.profiles.put(person.name, Profile { name: person.name, has_left })
      if has_left { swap.send_away(edit @db, person.name) }
    }
    :next_day => @now += 24h
  }

  db = @db
  @paper.tidy((person, kind) => line_of(db, person, kind).my_keeping is :keeps)
}

fn Club.offer(edit self, giver: Person, kind: Kind, bags: Bags) {
  is_allowed = line_of(@db, giver, kind).my_keeping is :keeps
    and not @paper.sheets.any(it => it.is_open and it.giver == giver and it.kind == kind)
  var id = ""
  expect is_allowed == @call(giver, (edit db, edit tx) => {
    id = swap.make_offer(edit db, edit tx, kind.name, bags, "")
  })

  if is_allowed {
    @paper.sheets.push(Sheet { id, giver, kind, bags, free: bags })
  }
}

fn Club.withdraw(edit self, person: Person, at: Int) {
  sheet = copy @paper.sheets[at]
  is_allowed = sheet.is_open and sheet.giver == person
  expect is_allowed
    == @call(person, (edit db, edit tx) => swap.withdraw(edit db, edit tx, sheet.id))
  if is_allowed { @paper.close(at, :withdrawn) }
}

fn Club.ask(edit self, asker: Person, at: Int) {
  sheet = copy @paper.sheets[at]
  is_allowed = sheet.is_open
    and sheet.giver != asker
    and not @paper.leavers.has(asker)
    and not @paper.slips.any(it => it.sheet == at and it.asker == asker and it.is_standing())
  var number = 0
  expect is_allowed
    == @call(asker, (edit db, edit tx) => { number = swap.ask(edit db, edit tx, sheet.id) })
  if is_allowed { @paper.slips.push(Slip { sheet: at, number, asker }) }
}

fn Club.do_properly(edit self, deed: Deed, at: Int) {
  @attempt(@paper.whose_job(deed, @paper.slips[at]), deed, at)
}

fn Club.attempt(edit self, person: Person, deed: Deed, at: Int) {
  slip = copy @paper.slips[at]
  Sheet { id, giver, kind, .. } = copy @paper.sheets[slip.sheet]
  is_allowed = @paper.allows(person, deed, slip)
  var stock = copy line_of(@db, slip.asker, kind).my_arrivals
  expect is_allowed == @call(person, (edit db, edit tx) => match deed {
    :cancel => swap.cancel(edit db, edit tx, id, slip.number)
    :turn_down => swap.turn_down(edit db, edit tx, id, slip.number)
    :hand_over => swap.hand_over(edit db, edit tx, id, slip.number)
    :confirm => swap.confirm(edit db, edit tx, id, slip.number)
    :deny => swap.deny(edit db, edit tx, id, slip.number)
    :dismiss => swap.dismiss(edit db, edit tx, id, slip.number)
  })

  if not is_allowed { return }
  match deed {
    :cancel | :deny | :dismiss => @paper.finish(at, :rubbed_out)
    :turn_down => @paper.finish(at, :ended(:turned_down))
    :hand_over => @paper.slips[at].mark = :handed_over(time.date(@now))
    :confirm => {
      :handed_over(day) = slip.mark else never
      entry = Entry { supplier_id: Text(giver.name), day }
      if not stock.has(entry) { stock.push(entry) }
      @paper.slips[at].mark = :received
    }
  }

  expect line_of(@db, slip.asker, kind).my_arrivals == stock
}

fn Club.say(edit self, person: Person, kind: Kind, word: Word) {
  (today, latest) =
    (time.date(@now), line_of(@db, person, kind).my_arrivals.last().map(it => copy it))
  user = backend.fake_user(person.name)
  expect @call(person, (edit db, edit tx) => match word {
    :enter => tanks.add_arrival(edit db, edit tx, kind.name, none, today)
    :remove_entry => {
      entry = latest else return
      agreed_closing = closing.preview(user, db, kind.name, :take_back(:entry(entry)))
      tanks.remove_arrival(edit db, edit tx, kind.name, entry, agreed_closing)
    }
    :stop | :still_keep => {
      agreed_closing = closing.preview(user, db, kind.name, :stop)
      tanks.set_stopped(edit db, edit tx, kind.name, word is :stop, agreed_closing)
    }
  })
}

fn Club.compare(self, person: Person) {
  user = backend.fake_user(person.name)
  shown = offer_cards.all(user, @db)
  at_risk = Kind.all.filter(kind => line_of(@db, person, kind).kept_by.size == 1)
  open = List.filled_by(@paper.sheets.size, at => at).filter(at => @paper.sheets[at].is_open)
  in_order = open.sorted_by(at => (not at_risk.has(@paper.sheets[at].kind), -at))
  expect shown.offers.map(describe) == in_order.map(at => @paper.describe(at))
  expect shown.offers.map(it => it.is_last_tank)
    == in_order.map(at => at_risk.has(@paper.sheets[at].kind))
  expect offer_cards.of_species(user, @db, "guppy").offers
    == shown.offers.filter(it => it.listed.id == "guppy")

  errands = @paper.slips.filter(it => {
    @paper.allows(person, :hand_over, it) or @paper.allows(person, :confirm, it)
  })

  expect offer_cards.errand_count(user, @db) == errands.size
  expect Set.of(shown.errands.map(it => (copy it.offer_id, it.request.number)))
    == Set.of(errands.map(it => (copy @paper.sheets[it.sheet].id, it.number)))

  told = @paper.slips.filter(it => @paper.allows(person, :dismiss, it))
  expect shown.notices.size == told.size and shown.notices.all(notice => told.any(it => {
    (@paper.sheets[it.sheet].id, it.number, it.mark)
      == (notice.offer_id, notice.number, :ended(notice.ending))
  }))
}
