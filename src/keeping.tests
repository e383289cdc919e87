import calls { Edit, Seen }
import test_tabs { css }
import time { Date }
import server/backend { Tx }
import server/saved_state
import server/scenarios
import ./brood { Spawning }
import ./brood_cards { Facts }
import ./cast { actor, blank_board, tank_of, who_keeps }
import ./lines
import ./main { play }
import ./nursery
import ./tank
import ./tanks

with scenarios

test "a member keeps what they've bred or been given, until they stop or leave" {
  play(() => {
    (ann, bo, cy) = (actor("ann"), actor("bo"), actor("cy"))
    _ = ann.log("guppy", from: cy.id)
    bo.enter_stock("guppy", "{bo.days_ago(0)}", from: ann.id)
    expect who_keeps(cy, "guppy") == ["ann", "bo"] and who_keeps(cy, "platy").is_empty()

    ann.stop_keeping("guppy")
    expect who_keeps(cy, "guppy") == ["bo"]
    _ = ann.log("guppy")
    bo.leave()
    expect who_keeps(cy, "guppy") == ["ann"]
  })
}

test "a species warns when one member keeps it, and when nobody does any more" with test_tabs {
  play(() => {
    ann = actor("ann")
    tab = ann.client.open_tab("/species/ram")
    expect tab.count(css(".alert")) == 0 and tab.has_text(css(".empty"), "start its line")
    _ = (ann.log("ram"), ann.log("ram"))
    tab.reload()
    expect tab.has_text(css(".alert.warning"), "Only ann still keeps this species.")
    ann.stop_keeping("ram")
    tab.reload()
    expect tab.texts(css(".alert")) == ["Nobody in the club keeps this species any more."]
  })
}

test "a second home takes a species off every warning" with test_tabs {
  play(() => {
    (ann, bo) = (actor("ann"), actor("bo"))
    bo.vouch(ann.raise("ram"))
    anns = ann.client.open_tab("/species")
    expect anns.texts(css(".tile .badge")) == ["In one tank", "In your shoal"]
    anns.click("Down to one tank")
    expect anns.texts(css(".tile strong")) == ["Blue ram"]
    tab = bo.client.open_tab("/")
    expect tab.texts(css(".at-risk li")) == ["Blue ram Only ann"]

    tab.click(css(".at-risk a"))
    tab.click("I keep this species")
    tab.type("Supplier", "ann")
    tab.click("Add me to the line")
    expect tab.texts(css(".story li"))
      == ["ann brought it in By Dec 31, 2026", "ann → bo By Mar 1, 2027"]
    tab.click("Standings")
    expect tab.count(css(".at-risk")) == 0
    tab.click("Species")
    expect tab.texts(css(".tile .badge")) == ["In 2 tanks"]
  })
}

test "a member says that they've stopped, and takes back a mistaken entry" with test_tabs {
  play(() => {
    tab = actor("ann").client.open_tab("/species/ram")
    tab.click("I keep this species")
    tab.click("Add me to the line")
    tab.click("I no longer keep it")
    tab.click("Species")
    expect tab.texts(css(".tile .badge")) == ["Lost to the club"]
    tab.click("Blue ram")
    tab.click("I still keep it")
    expect tab.texts(css(".caption")) == ["keeps it"]
    tab.click("Remove the stock from outside the club, Mar 1, 2027")
    expect tab.count(css(".tank")) == 0
  })
}

test "deleting a mistaken brood brings back the warning that it hid" with test_tabs {
  play(() => {
    (ann, bo) = (actor("ann"), actor("bo"))
    ann.enter_stock("ram", "2025-01-10")
    bo.enter_stock("ram", "2026-01-10", from: ann.id)
    ann.stop_keeping("ram")

    tab = ann.client.open_tab("/broods/{ann.log("ram")}")
    tab.click("Delete")
    expect tab.is_visible("It will be as if you had never logged it.")
    tab.click("Delete it")
    tab.visit("/species/ram")
    expect tab.has_text(css(".alert"), "Only bo still keeps this species.")
  })
}

test "undoing a correction brings back the warning, even after a restart" with test_tabs {
  play(() => {
    (ann, bo) = (actor("ann"), actor("bo"))
    bo.enter_stock("guppy", "2025-01-10")
    id = ann.log("guppy")
    ann.stop_keeping("guppy")
    ann.correct(id, "platy")
    expect who_keeps(bo, "platy") == ["ann"]

    scenarios.kill()
    scenarios.start([])
    ann.correct(id, "guppy")
    expect who_keeps(bo, "guppy") == ["bo"] and who_keeps(bo, "platy").is_empty()
    tab = bo.client.open_tab("/species/guppy")
    expect tab.has_text(css(".alert.warning"), "Only bo still keeps this species.")
    expect tab.texts(css(".dry :is(.owner, .caption)")) == ["ann", "no longer keeps it"]
  })
}

test "a brood that's logged after a stop overrides it, whichever species it was logged as" {
  play(() => {
    (ann, bo) = (actor("ann"), actor("bo"))
    for member in [ann, bo] { member.enter_stock("guppy", "2025-01-10") }
    ann.stop_keeping("guppy")
    id = ann.log("platy")
    ann.correct(id, "guppy")
    expect who_keeps(bo, "guppy") == ["ann", "bo"]
    ann.correct(id, "platy")
    expect who_keeps(bo, "guppy") == ["bo"]
    ann.correct(id, "guppy")
    expect who_keeps(bo, "guppy") == ["ann", "bo"]
    ann.delete(id)
    expect who_keeps(bo, "guppy") == ["bo"]
  })
}

// ## Taking things back

type Kind = guppy | ram
type Day = Int where 0 <= it <= 2

// A number picks one of the lines in the diary.
type Deed =
  | log(Kind)
  | enter(Kind, Day)
  | say(Kind, has_stopped: Bool)
  | take_back(u8)
  | correct(u8)

type Said = bred(id: Text) | got(Entry) | stopped | still_keeps

// What Ann has told the board. Whatever she takes back is rubbed out, as if she'd never said it.
// A correction changes its line where that stands.
type Diary { db: State = blank_board(), said: List<(Kind, Said)> = [] }

test "keeping goes by a member's last word that they haven't taken back" (deeds: [Deed; 30]) {
  var diary = Diary {}, tx = anns_tx()
  for deed in deeds {
    diary.act_out(edit tx, deed)
    expect diary.shown() == Kind.all.map(kind => diary.keeping(kind))
  }
}

test "correcting any brood and straight back leaves what's kept as it was" (deeds: [Deed; 30]) {
  var diary = Diary {}, tx = anns_tx()
  for deed in deeds { diary.act_out(edit tx, deed) }
  diary.correct_each_and_back(edit tx)
}

// The clock stands still, so nothing can go by it.
fn anns_tx() -> Tx { saved_state.fake_tx("ann", Moment.epoch() + 240h) }

fn Diary.shown(self) -> List<Keeping> {
  Kind.all.map(kind => lines.one(backend.fake_user("ann"), @db, kind.name).my_keeping)
}

fn Diary.correct_each_and_back(edit self, edit tx: Tx) {
  before = @shown()
  for at in 0..@said.size {
    for _ in 0..2 { @correct(edit tx, at) }
    expect @shown() == before
  }
}

fn Diary.keeping(self, kind: Kind) -> Keeping {
  said = @said.filter(line => line.0 == kind).map(line => line.1)
  if not said.any(it => it is :bred(_) | :got(_)) { return :unknown }
  if said.last() == :stopped { :stopped } else { :keeps }
}

fn Diary.act_out(edit self, edit tx: Tx, deed: Deed) {
  match deed {
    :log(kind) => @said.push((kind, :bred(nursery.log(edit @db, edit tx, kind.spawning()))))
    :enter(kind, day) => {
      entry = Entry { supplier_id: none, day: Date.from_day_number(day) }
      tanks.add_arrival(edit @db, edit tx, kind.name, none, entry.day)
      @said.push((kind, :got(entry)))
    }
    :say(kind, has_stopped) => {
      tanks.set_stopped(edit @db, edit tx, kind.name, has_stopped)
      @said.push((kind, if has_stopped { :stopped } else { :still_keeps }))
    }
    :take_back(pick) => if not @said.is_empty() { @take_back(edit tx, pick % @said.size) }
    :correct(pick) => if not @said.is_empty() { @correct(edit tx, pick % @said.size) }
  }
}

fn Diary.take_back(edit self, edit tx: Tx, at: Int) {
  (kind, said) = copy @said[at]
  match said {
    :bred(id) =>
      nursery.delete(edit @db, edit tx, Seen.of(Facts(id, @db.broods.get(id) else never)))
    :got(entry) => tanks.remove_arrival(edit @db, edit tx, kind.name, entry)
    :stopped | :still_keeps => return
  }

  @said.retain(line => line != (kind, said))
}

fn Diary.correct(edit self, edit tx: Tx, at: Int) {
  (kind, :bred(id)) = copy @said[at] else return
  meant: Kind = if kind is :guppy { :ram } else { :guppy }
  _ = nursery.correct(edit @db, edit tx, id, Edit.of(kind.spawning(), meant.spawning()))
  @said[at].0 = meant
}

fn Kind.spawning(self) -> nursery.SpawningForm {
  nursery.SpawningForm { species_id: @name, supplier_id: none, hatched_on: Date.from_day_number(0) }
}

// ## Older boards

// An older board only knew whether a report had reached its tank before the stop or after.
data OldReport { kind: Kind, is_brood: Bool, came_after: Bool }

test "an older board opens with the same keeping, which no correction and back changes" (
  reports: [OldReport; 4],
  stopped: Set<Kind>,
  deeds: [Deed; 6],
) {
  var diary = Diary {}, tx = anns_tx()
  for kind in Kind.all {
    diary.load(kind, reports.filter(it => it.kind == kind), stopped.has(kind))
  }

  // The diary goes by the order of its lines, so it knows nothing of the upgrade.
  expect diary.shown() == Kind.all.map(kind => diary.keeping(kind))
  diary.correct_each_and_back(edit tx)
  for deed in deeds { diary.act_out(edit tx, deed) }
  diary.correct_each_and_back(edit tx)
}

fn Diary.load(edit self, kind: Kind, reports: [OldReport], had_stopped: Bool) {
  var entries = List<Entry>(), resumed_by = List<tank.Report>()
  if had_stopped { @said.push((kind, :stopped)) }
  for number, report in reports {
    (id, day) = ("{kind.name}{number}", Date.from_day_number(number))
    entry = Entry { supplier_id: none, day }
    if report.is_brood {
      spawning = Spawning {
        species_id: kind.name,
        supplier_id: none,
        hatched_on: Date.from_day_number(0),
      }

      @db.broods.put(id, Brood { breeder_id: "ann", spawning, logged_on: day })
    } else {
      entries.push(entry)
    }

    is_later = had_stopped and report.came_after
    if is_later {
      resumed_by.push(if report.is_brood { :brood(id) } else { :entry(entry) })
    }

    said: Said = if report.is_brood { :bred(id) } else { :got(entry) }
    @said.insert(if is_later { @said.size } else { 0 }, (kind, said))
  }

  @db.tanks.put(
    tank_of("ann", kind.name),
    tank.old_tank(entries, had_stopped and resumed_by.is_empty(), resumed_by),
  )
}

test "an older board's stop is overridden by a new brood that's corrected, and not by an old one" {
  var diary = Diary {}, tx = anns_tx()
  diary.load(:guppy, [], true)
  diary.load(:ram, [OldReport { kind: :ram, is_brood: true, came_after: true }], each(false, true))
  diary.correct(edit tx, diary.said.find_where(line => line.1 is :bred(_)) else never)
  expect diary.shown() == [:stopped, :unknown]
  diary.act_out(edit tx, :log(:ram))
  diary.correct(edit tx, diary.said.size - 1)
  expect diary.shown() == [:keeps, :unknown]
}
