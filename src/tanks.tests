import calls { Edit, Seen }
import tasks
import test_tabs { css }
import server/saved_state
import server/scenarios
import ./brood { Brood, Spawning }
import ./brood_cards { Facts }
import ./cast { actor, blank_board, date, shown, tank_of, who_keeps }
import ./keeping { Keeping }
import ./lines
import ./main { play }
import ./nursery

with scenarios

test "more stock from the same supplier leaves the earlier entries alone" with test_tabs {
  play(() => {
    (ann, bo, di) = (actor("ann"), actor("bo"), actor("di"))
    ann.enter_stock("guppy", "2025-01-10", from: bo.id)
    ann.enter_stock("guppy", "2026-01-10", from: di.id)

    tab = ann.client.open_tab("/species/guppy")
    tab.click("I've got new stock")
    tab.type("Supplier", "bo")
    tab.type("Day you got them", "2027-01-05")
    tab.click("Add me to the line")
    expect tab.texts(css(".entry small"))
      == ["From bo, Jan 10, 2025", "From di, Jan 10, 2026", "From bo, Jan 5, 2027"]
  })
}

test "removing an entry spares those that share its source or its day" with test_tabs {
  play(() => {
    (ann, bo) = (actor("ann"), actor("bo"))
    ann.enter_stock("guppy", "2025-01-10", from: bo.id)
    ann.enter_stock("guppy", "2026-01-10", from: bo.id)
    ann.enter_stock("guppy", "2026-01-10")

    tab = ann.client.open_tab("/species/guppy")
    tab.click("Remove the stock from bo, Jan 10, 2026")
    expect tab.texts(css(".entry small"))
      == ["From bo, Jan 10, 2025", "From outside the club, Jan 10, 2026"]
  })
}

test "stock can be dated from 1950, and an earlier day is explained at its field" with test_tabs {
  play(() => {
    ann = actor("ann")
    too_early = "That's before 1950. Check the year."

    // The form has its own message for a year below 1000, which it doesn't send.
    (day, shown) = each(("0026-03-01", "Enter the year in full."), ("1949-12-31", too_early))
    expect ann.enter_stock("guppy", day) fails e and e.message == too_early and e.field == "day"
    tab = ann.client.open_tab("/species/guppy")
    tab.click("I keep this species")
    tab.type("Day you got them", day)
    tab.click("Add me to the line")
    expect who_keeps(ann, "guppy").is_empty()
    expect tab.has_text(css("div:has(> label > [name=day])"), shown)

    tab.type("Day you got them", "1950-01-01")
    tab.click("Add me to the line")
    expect tab.texts(css(".entry small")) == ["From outside the club, Jan 1, 1950"]
  })
}

test "an entry from before 1950 that's already saved stays until it's removed" {
  ancient = Entry { supplier_id: none, day: date("0026-03-01") }
  recent = Entry { supplier_id: none, day: date("2026-03-01") }
  var db = blank_board(), tx = saved_state.fake_tx("ann", recent.day.start_of_day())
  db.tanks.put(tank_of("ann", "guppy"), Tank { entries: [ancient] })

  add_arrival(edit db, edit tx, "guppy", none, recent.day)
  expect lines.one(backend.fake_user("ann"), db, "guppy").my_arrivals == [ancient, recent]
  remove_arrival(edit db, edit tx, "guppy", ancient)
  expect lines.one(backend.fake_user("ann"), db, "guppy").my_arrivals == [recent]
}

test "forty years of monthly stock fit in a tank, but a flood doesn't" {
  set_time_limit(5m)
  play(() => {
    (ann, bo) = (actor("ann"), actor("bo"))
    first = date("1985-01-01")
    for month in 0..500 {
      ann.enter_stock("guppy", "{first.plus_months(month) else never}")
    }

    expect ann.enter_stock("guppy", "2027-01-01") fails e and e.message.contains("500 entries")

    // Only another entry in that one tank is refused.
    ann.enter_stock("guppy", "{first}")
    ann.enter_stock("platy", "2027-01-01")
    bo.enter_stock("guppy", "2027-01-01", from: ann.id)
    ann.remove_entry("guppy", Entry { supplier_id: none, day: first })
    ann.enter_stock("guppy", "2027-01-01")
    expect bo.client.send(Server.lines.one("guppy")).tanks.size == 501
  })
}

test "entries that are sent at the same moment are each kept once" {
  play(() => {
    ann = actor("ann")
    days = ["2025-01-10", "2026-01-10", "2025-01-10"]
    simulate(only: [], () => {
      _ = tasks.map_index(days.size, i => ann.enter_stock("guppy", days[i]))
      saved = ann.stock_of("guppy")
      expect saved.map(entry => "{entry.day}").sorted() == ["2025-01-10", "2026-01-10"]
    })
  })
}

// ## Taking things back

type Kind = guppy | ram
type Day = Int where 0 <= it <= 2

// A number picks one of the lines in the diary.
type Deed =
  | log(Kind)
  | enter(Kind, Day)
  | say(Kind, has_stopped: Bool)
  | take_back(u8)
  | correct(u8)

type Said = bred(id: Text) | got(Entry) | stopped | still_keeps

// What Ann has told the board. Whatever she takes back is rubbed out, as if she'd never said it.
// A correction changes its line where that stands.
type Diary { db: State = blank_board(), said: List<(Kind, Said)> = [] }

test "keeping goes by a member's last word that they haven't taken back" (deeds: [Deed; 30]) {
  var diary = Diary {}, tx = anns_tx()
  for deed in deeds {
    diary.act_out(edit tx, deed)
    expect diary.shown() == Kind.all.map(kind => diary.keeping(kind))
  }
}

test "correcting any brood and straight back leaves what's kept as it was" (deeds: [Deed; 30]) {
  var diary = Diary {}, tx = anns_tx()
  for deed in deeds { diary.act_out(edit tx, deed) }
  diary.correct_each_and_back(edit tx)
}

// The clock stands still, so nothing can go by it.
fn anns_tx() -> Tx { saved_state.fake_tx("ann", Moment.epoch() + 240h) }

fn Diary.shown(self) -> List<Keeping> {
  Kind.all.map(kind => lines.one(backend.fake_user("ann"), @db, kind.name).my_keeping)
}

fn Diary.correct_each_and_back(edit self, edit tx: Tx) {
  before = @shown()
  for at in 0..@said.size {
    for _ in 0..2 { @correct(edit tx, at) }
    expect @shown() == before
  }
}

fn Diary.keeping(self, kind: Kind) -> Keeping {
  said = @said.filter(line => line.0 == kind).map(line => line.1)
  if not said.any(it => it is :bred(_) | :got(_)) { return :unknown }
  if said.last() == :stopped { :stopped } else { :keeps }
}

fn Diary.act_out(edit self, edit tx: Tx, deed: Deed) {
  match deed {
    :log(kind) => @said.push((kind, :bred(nursery.log(edit @db, edit tx, kind.spawning()))))
    :enter(kind, day) => {
      entry = Entry { supplier_id: none, day: Date.from_day_number(day) }
      add_arrival(edit @db, edit tx, kind.name, none, entry.day)
      @said.push((kind, :got(entry)))
    }
    :say(kind, has_stopped) => {
      set_stopped(edit @db, edit tx, kind.name, has_stopped)
      @said.push((kind, if has_stopped { :stopped } else { :still_keeps }))
    }
    :take_back(pick) => if not @said.is_empty() { @take_back(edit tx, pick % @said.size) }
    :correct(pick) => if not @said.is_empty() { @correct(edit tx, pick % @said.size) }
  }
}

fn Diary.take_back(edit self, edit tx: Tx, at: Int) {
  (kind, said) = copy @said[at]
  match said {
    :bred(id) =>
      nursery.delete(edit @db, edit tx, Seen.of(Facts(id, @db.broods.get(id) else never)))
    :got(entry) => remove_arrival(edit @db, edit tx, kind.name, entry)
    :stopped | :still_keeps => return
  }

  @said.retain(line => line != (kind, said))
}

fn Diary.correct(edit self, edit tx: Tx, at: Int) {
  (kind, :bred(id)) = copy @said[at] else return
  meant: Kind = if kind is :guppy { :ram } else { :guppy }
  _ = nursery.correct(edit @db, edit tx, id, Edit.of(kind.spawning(), meant.spawning()))
  @said[at].0 = meant
}

fn Kind.spawning(self) -> nursery.SpawningForm {
  nursery.SpawningForm { species_id: @name, supplier_id: none, hatched_on: Date.from_day_number(0) }
}

// ## Older boards

// An older board only knew whether a report had reached its tank before the stop or after.
data OldReport { kind: Kind, is_brood: Bool, came_after: Bool }

test "an older board opens with the same keeping, which no correction and back changes" (
  reports: [OldReport; 4],
  stopped: Set<Kind>,
  deeds: [Deed; 6],
) {
  var diary = Diary {}, tx = anns_tx()
  for kind in Kind.all {
    diary.load(kind, reports.filter(it => it.kind == kind), stopped.has(kind))
  }

  // The diary goes by the order of its lines, so it knows nothing of the upgrade.
  expect diary.shown() == Kind.all.map(kind => diary.keeping(kind))
  diary.correct_each_and_back(edit tx)
  for deed in deeds { diary.act_out(edit tx, deed) }
  diary.correct_each_and_back(edit tx)
}

fn Diary.load(edit self, kind: Kind, reports: [OldReport], had_stopped: Bool) {
  var entries = List<Entry>(), resumed_by = List<tank.Report>()
  if had_stopped { @said.push((kind, :stopped)) }
  for number, report in reports {
    (id, day) = ("{kind.name}{number}", Date.from_day_number(number))
    entry = Entry { supplier_id: none, day }
    if report.is_brood {
      spawning = Spawning {
        species_id: kind.name,
        supplier_id: none,
        hatched_on: Date.from_day_number(0),
      }

      @db.broods.put(id, Brood { breeder_id: "ann", spawning, logged_on: day })
    } else {
      entries.push(entry)
    }

    is_later = had_stopped and report.came_after
    if is_later {
      resumed_by.push(if report.is_brood { :brood(id) } else { :entry(entry) })
    }

    said: Said = if report.is_brood { :bred(id) } else { :got(entry) }
    @said.insert(if is_later { @said.size } else { 0 }, (kind, said))
  }

  @db.tanks.put(
    tank_of("ann", kind.name),
    tank.old_tank(entries, had_stopped and resumed_by.is_empty(), resumed_by),
  )
}

test "an older board's stop is overridden by a new brood that's corrected, and not by an old one" {
  var diary = Diary {}, tx = anns_tx()
  diary.load(:guppy, [], true)
  diary.load(:ram, [OldReport { kind: :ram, is_brood: true, came_after: true }], each(false, true))
  diary.correct(edit tx, diary.said.find_where(line => line.1 is :bred(_)) else never)
  expect diary.shown() == [:stopped, :unknown]
  diary.act_out(edit tx, :log(:ram))
  diary.correct(edit tx, diary.said.size - 1)
  expect diary.shown() == [:keeps, :unknown]
}
