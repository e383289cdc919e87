import calls { Edit }
import test_tabs { BrowserTab, css }
import server/saved_state
import server/scenarios
import ./cast { Actor, actor, blank_board, date, map_of, signed_in, who_keeps }
import ./main { play }
import ./nursery
import ./tanks

with scenarios

test "a deleted brood leaves the line, but a lost or a struck one stays on it" {
  play(() => {
    (ann, bo, kim) = (actor("ann"), actor("bo"), actor("kim", :keeper))
    (struck, lost, deleted) =
      (ann.raise("ram"), bo.log("ram", from: ann.id), kim.log("ram", from: bo.id))
    kim.vouch(struck)
    kim.strike(struck)
    bo.mark_lost(lost)
    kim.delete(deleted)
    expect who_keeps(kim, "ram") == ["ann", "bo"]
    expect kim.client.send(Server.lines.one("ram")).tanks.map(tank => tank.parent)
      == [none, some(0)]
  })
}

test "opening a species shows each tank that it has reached, and from whom" with test_tabs {
  play(() => {
    (ann, bo, cy, di) = (actor("ann"), actor("bo"), actor("cy"), actor("di"))
    di.vouch(bo.raise("ram", from: ann.id))
    _ = cy.log("ram", from: bo.id, days_old: 1)
    di.enter_stock("ram", "{di.days_ago(5)}", from: bo.id)
    di.stop_keeping("ram")

    tab = ann.client.open_tab("/species")
    tab.click("Blue ram")
    expect tab.texts(css(".owner")) == ["ann", "bo", "di", "cy"]
    expect tab.texts(css(".caption"))
      == ["hasn't said", "keeps it", "no longer keeps it", "keeps it"]
    expect tab.texts(css(".tank:has(.star) .owner")) == ["bo"] and tab.count(css(".arrow")) == 3

    // The last arrow runs from below Bo's tank to the top of Cy's.
    expect tab.attribute(css(".tank:last-of-type"), "transform") == "translate(210 296)"
    expect tab.attribute(css(".arrow:last-of-type"), "d")
        ?.starts_with("M140 248C140 278 210 254 210 286")
      == true
    expect tab.texts(css(".dry .owner")) == ["ann", "di"]
    expect tab.texts(css(".story li"))
      == ["ann → bo By Dec 31, 2026", "bo → di By Feb 24, 2027", "bo → cy By Feb 28, 2027"]
    expect tab.texts(css(".alert")) == ["2 members keep this species: bo and cy."]
  })
}

// ## Restocking

test "new stock doesn't rewrite where passed-on fish came from" with test_tabs {
  play(() => {
    (ann, bo, cy, di) = (actor("ann"), actor("bo"), actor("cy"), actor("di"))
    ann.enter_stock("guppy", "2025-01-10", from: bo.id)
    ann.enter_stock("guppy", "2026-01-10", from: di.id)
    ann.enter_stock("guppy", "2027-01-05", from: bo.id)
    cy.enter_stock("guppy", "2025-06-10", from: ann.id)

    entries: List<Text> = ["From bo, Jan 10, 2025", "From di, Jan 10, 2026", "From bo, Jan 5, 2027"]
    journey: List<Text> = [
      "bo → ann By Jan 10, 2025",
      "ann → cy By Jun 10, 2025",
      "di → ann By Jan 10, 2026",
      "bo → ann By Jan 5, 2027",
    ]

    tab = ann.client.open_tab("/species/guppy")
    expect tab.texts(css(".entry small")) == entries and tab.texts(css(".story li")) == journey
    expect tab.texts(css(".owner")) == ["bo", "ann", "cy", "ann", "di", "ann"]
    expect tab.texts(css(".tank .day"))
      == ["Jan 10, 2025", "Jun 10, 2025", "Jan 5, 2027", "Jan 10, 2026"]
    expect map_of(cy, "guppy")
      == ["bo", "bo > ann 2025", "bo > ann 2025 > cy 2025", "bo > ann 2027", "di", "di > ann 2026"]

    tab.click("Remove the stock from bo, Jan 5, 2027")
    ann.enter_stock("guppy", "2026-01-10", from: di.id)
    tab.reload()
    expect tab.texts(css(".entry small")) == entries[..2]
    expect tab.texts(css(".story li")) == journey[..3]
  })
}

test "new fish from outside the club are on the line, after the old ones were lost" with test_tabs {
  play(() => {
    (ann, bo, cy) = (actor("ann"), actor("bo"), actor("cy"))
    ann.enter_stock("ram", "2025-01-10", from: bo.id)
    ann.stop_keeping("ram")
    ann.enter_stock("ram", "2026-01-10")
    cy.enter_stock("ram", "2026-06-10", from: ann.id)

    tab = ann.client.open_tab("/species/ram")
    expect tab.texts(css(".story li")) == [
      "bo → ann By Jan 10, 2025",
      "ann brought it in By Jan 10, 2026",
      "ann → cy By Jun 10, 2026",
    ]
    expect tab.texts(css(".alert")) == ["2 members keep this species: ann and cy."]
    expect map_of(cy, "ram") == ["bo", "bo > ann 2025", "ann 2026", "ann 2026 > cy 2026"]
  })
}

test "broods of stock that's on the line add no step, but more of that stock does" with test_tabs {
  play(() => {
    (ann, bo) = (actor("ann"), actor("bo"))
    ann.enter_stock("platy", "2026-01-10", from: bo.id)
    for (day, from) in [
      ("2026-09-01", some(bo.id)),
      ("2026-10-01", some(bo.id)),
      ("2026-11-01", none),
    ] {
      _ = ann.log("platy", from, days_old: time.days_between(date(day), ann.days_ago(0)))
    }

    tab = ann.client.open_tab("/species/platy")
    expect tab.texts(css(".story li")) == ["bo → ann By Jan 10, 2026"]
    expect tab.has_text(css(".alert.warning"), "Only ann still keeps this species.")

    ann.enter_stock("platy", "2026-12-01", from: bo.id)
    tab.reload()
    expect tab.texts(css(".story li")) == ["bo → ann By Jan 10, 2026", "bo → ann By Dec 1, 2026"]
    expect tab.has_text(css(".alert.warning"), "Only ann still keeps this species.")
  })
}

test "fish that come back and move on make one chain, in whatever order that's typed" {
  play(() => {
    (ann, bo, cy) = (actor("ann"), actor("bo"), actor("cy"))
    var untyped: List<(Actor, Str, Text?)> = [
      (ann, "2025-01-10", none),
      (bo, "2025-06-10", ann.id),
      (ann, "2026-01-10", bo.id),
      (cy, "2026-06-10", ann.id),
    ]

    while not untyped.is_empty() {
      (member, day, from) = untyped.remove(each(0..untyped.size))
      member.enter_stock("betta", day, from)
    }

    expect map_of(cy, "betta") == [
      "ann 2025",
      "ann 2025 > bo 2025",
      "ann 2025 > bo 2025 > ann 2026",
      "ann 2025 > bo 2025 > ann 2026 > cy 2026",
    ]
  })
}

test "fish that were passed on before their supplier's first step hang from that step" {
  play(() => {
    (ann, bo) = (actor("ann"), actor("bo"))
    _ = ann.log("discus", days_old: time.days_between(date("2026-10-01"), ann.days_ago(0)))
    bo.enter_stock("discus", "2026-03-01", from: ann.id)
    expect map_of(bo, "discus") == ["ann 2026", "ann 2026 > bo 2026"]
  })
}

test "a swap on one day is drawn once each way, and isn't a loop" with test_tabs {
  play(() => {
    (ann, bo) = (actor("ann"), actor("bo"))
    ann.enter_stock("swordtail", "2026-06-10", from: bo.id)
    bo.enter_stock("swordtail", "2026-06-10", from: ann.id)
    expect map_of(bo, "swordtail") == ["ann", "ann > bo 2026", "ann > bo 2026 > ann 2026"]
    expect ann.client.open_tab("/species/swordtail").texts(css(".story li"))
      == ["ann → bo By Jun 10, 2026", "bo → ann By Jun 10, 2026"]
  })
}

// ## Any history

// With few people and few days, repeats, ties and fish that come back are all common.
type Person = ann | bo | cy
type Day = Int where 0 <= it <= 4

data Step { from: Person?, to: Person, day: Day } where from != to
type Report = entry(Step) | brood(Step)

// Makes each report through its real mutation, and traces the line that results.
fn line_after(reports: [Report]) -> List<MapTank> {
  var db = blank_board()
  for number, report in reports {
    :entry(step) | :brood(step) = report
    (supplier_id, day) = (step.from.map(it => Text(it.name)), Date.from_day_number(step.day))

    // At this pace, even a long history stays within each day's quota of broods.
    var tx = saved_state.fake_tx(step.to.name, Moment.epoch() + 240h + 10m * number)
    if report is :entry(_) {
      tanks.add_arrival(edit db, edit tx, "guppy", supplier_id, day)
    } else {
      spawning = nursery.SpawningForm { species_id: "guppy", supplier_id, hatched_on: day }
      _ = nursery.log(edit db, edit tx, spawning)
    }
  }

  lineage.trace_line(moves_of(db, "guppy"))
}

// Whether `other` already shows that a brood's breeder had its parents.
fn accounts_for(other: Report, bred: Step) -> Bool {
  :entry(had) | :brood(had) = other
  other != :brood(bred)
    and had.to == bred.to
    and had.day <= bred.day
    and (bred.from is none or had.from == bred.from)
}

fn steps_in(reports: [Report]) -> List<Step> {
  var steps = Set<Step>()
  for report in reports {
    match report {
      :entry(step) => _ = steps.add(step)
      :brood(step) => if not reports.any(it => accounts_for(it, step)) { _ = steps.add(step) }
    }
  }

  steps.into_list()
}

test "every entry is drawn once, and a brood only if it's news" (reports: List<Report>) {
  line = line_after(reports)
  drawn = line.filter_map(tank => {
    source = tank.parent.map(parent => copy line[parent].member_id) else "outside"
    "{source} to {tank.member_id} on {(try tank.day).day_number()}"
  })

  wanted = steps_in(reports).map(it => "{it.from?.name else "outside"} to {it.to.name} on {it.day}")
  expect drawn.sorted() == wanted.sorted()
}

// Whether the tank at `position` is the one at `top`, or hangs somewhere below it.
fn is_under(line: [MapTank], position: Int, top: Int) -> Bool {
  var at = position
  while at > top { at = line[at].parent else return false }
  at == top
}

test "a map never loops, and lists each tank straight before those below it" (
  reports: List<Report>,
) {
  line = line_after(reports)
  for position, tank in line {
    parent = tank.parent else continue
    expect parent < position and is_under(line, position - 1, parent)
  }
}

test "fish hang from their supplier's latest earlier step, or else the first" (
  reports: List<Report>,
) {
  line = line_after(reports)
  for position, tank in line {
    day = tank.day else {
      expect tank.parent is none and line.any(it => it.parent == position)
      expect line.count(it => it == tank) == 1
      continue
    }

    source = line[tank.parent else continue]
    days = line.filter(it => it.member_id == source.member_id).filter_map(it => it.day)
    if days.filter(it => it < day).max() is some(latest) {
      expect source.day == latest
    } else if source.day != days.min() {
      // The first step is only passed over if it came from this one, which would make a loop.
      expect source.day is none and any at in 0..line.size {
        line[at].member_id == source.member_id
          and line[at].day == days.min()
          and is_under(line, at, position)
      }
    }
  }
}

test "the order in which entries are typed doesn't change the map" (steps: List<Step>) {
  entries = steps.map(step => Report.entry(step))
  expect line_after(entries) == line_after(entries.reversed())
}

// ## Any history, as the screens tell it

// A number picks one of the reports so far.
type Event =
  | report(Report)
  | log_as_platy_then_correct(Step)
  | take_back(u8)
  | stop(Person)
  | resume(Person)
  | keep_platies(Person)

// What members have said about guppies. An entry has no `brood_id`.
data Told { report: Report, brood_id: Text = "" }

// `stopped` has those who said that they'd stopped, with what they've reported since.
type History { told: List<Told> = [], stopped: Map<Person, List<Told>> = Map(), leaver: Person? }

test "the journey, who keeps it and the warnings follow any history" (
  events: [Event; 10],
  leaver: Person?,
) with test_tabs {
  set_time_limit(5m)
  play(() => {
    (actors, keeper) = (Person.all.map(person => actor(person.name)), signed_in("keeper"))
    var history = History { leaver: none }
    for event in events {
      history.act_out(actors, event)
      expect who_keeps(actors[0], "guppy") == history.kept_by()
    }

    if leaver is some(person) {
      actors[Int(person)].leave()
      history.leaver = person
    }

    tab = keeper.open_tab("/species/guppy")
    history.check_journey(tab)
    history.check_warnings(tab)
  })
}

fn History.act_out(edit self, actors: [Actor], event: Event) {
  match event {
    :report(:entry(step)) => {
      actors[Int(step.to)].enter_stock("guppy", "{step.date()}", from: step.supplier_id(actors))
      @add(Told { report: :entry(step) })
    }
    :report(:brood(step)) => {
      brood_id =
        actors[Int(step.to)].client.send(Server.nursery.log(step.spawning(actors, "guppy")))
      @add(Told { report: :brood(step), brood_id })
    }
    :log_as_platy_then_correct(step) => {
      (mistaken, meant) = (step.spawning(actors, "platy"), step.spawning(actors, "guppy"))
      breeder = actors[Int(step.to)].client
      brood_id = breeder.send(Server.nursery.log(mistaken))
      _ = breeder.send(Server.nursery.correct(brood_id, Edit.of(mistaken, meant)))
      @add(Told { report: :brood(step), brood_id })
    }
    :take_back(pick) => if not @told.is_empty() { @take_back(actors, pick % @told.size) }
    :stop(person) => {
      actors[Int(person)].stop_keeping("guppy")
      @stopped[person] = []
    }
    :resume(person) => {
      actors[Int(person)].still_keep("guppy")
      _ = @stopped.swap_remove(person)
    }
    :keep_platies(person) => {
      actors[Int(person)].enter_stock("platy", "2027-01-01")
      _ = actors[Int(person)].log("platy")
    }
  }
}

fn History.add(edit self, told: Told) {
  :entry(step) | :brood(step) = told.report
  if edit @stopped.get(step.to) is some(since) { since.push(told) }
  if not @told.has(told) { @told.push(told) }
}

fn History.take_back(edit self, actors: [Actor], at: Int) {
  Told { report, brood_id } = @told.remove(at)
  :entry(step) | :brood(step) = report
  for _, edit since in @stopped { since.retain(it => it != Told { report, brood_id }) }
  owner = actors[Int(step.to)]
  if report is :brood(_) {
    owner.delete(brood_id)
  } else {
    mistake = Entry { supplier_id: step.supplier_id(actors), day: step.date() }
    owner.remove_entry("guppy", mistake)
  }
}

fn Step.date(self) -> Date { date("2027-02-0{@day + 1}") }
fn Step.supplier_id(self, actors: [Actor]) -> Text? { actors[Int(try @from)].id }

fn Step.spawning(self, actors: [Actor], species_id: Str) -> nursery.SpawningForm {
  nursery.SpawningForm { species_id, supplier_id: @supplier_id(actors), hatched_on: @date() }
}

fn History.caption(self, person: Person) -> Text {
  if @leaver == person { return "has left the club" }
  if not @told.any(it => it.report is :entry(step) | :brood(step) and step.to == person) {
    return "hasn't said"
  }

  if @stopped.get(person) is some([]) { "no longer keeps it" } else { "keeps it" }
}

fn History.kept_by(self) -> List<Text> {
  Person.all.filter(person => @caption(person) == "keeps it").map(person => Text(person.name))
}

// The steps of one day may come in any order.
fn History.check_journey(self, tab: BrowserTab) {
  steps = steps_in(@told.map(it => it.report)).sorted_by(step => step.day)
  wanted = steps.map(step => match step.from {
    some(from) => "{from.name} → {step.to.name} By Feb {step.day + 1}, 2027"
    none => "{step.to.name} brought it in By Feb {step.day + 1}, 2027"
  })

  days = steps.map(step => "Feb {step.day + 1}, 2027")
  expect tab.texts(css(".story li")).sorted() == wanted.sorted()
  expect tab.texts(css(".story small")) == days.map(day => "By {day}")
  expect tab.texts(css(".tank .day")).sorted() == days
  expect tab.count(css(".arrow")) == steps.count(step => step.from is not none)
  expect tab.texts(css(".caption"))
    == tab.texts(css(".owner")).map(name => @caption(Person.from_name(name) else never))
}

fn History.check_warnings(self, tab: BrowserTab) {
  kept_by = @kept_by()
  (alert, badge): (Text, Text) = match kept_by {
    [] if @told.is_empty() => ("", "")
    [] => ("Nobody in the club keeps this species any more.", "Lost to the club")
    [last] => ("Only {last} still keeps this species.", "In one tank")
    else => ("{kept_by.size} members keep this species: ", "In {kept_by.size} tanks")
  }

  shown = tab.texts(css(".alert")).join("")
  expect shown.starts_with(alert) and shown.is_empty() == alert.is_empty()
  expect kept_by.all(name => shown.contains(name))

  tab.click("Species")
  expect tab.texts(css(".tile:has([href='/species/guppy']) .badge")).join("") == badge
  tab.click("Down to one tank")
  expect tab.texts(css(".tile strong")).has("Guppy") == (kept_by.size == 1)
  tab.click("Standings")
  at_risk = tab.texts(css(".at-risk li")).filter(item => item.starts_with("Guppy")).join("")
  expect at_risk == if kept_by is [last] { "Guppy Only {last}" } else { "" }
}
