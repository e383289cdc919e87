import tasks
import test_tabs { css }
import server/saved_state
import server/scenarios
import ./cast { actor, blank_board, date, tank_of, who_keeps }
import ./lines
import ./main { play }

with scenarios

test "more stock from the same supplier leaves the earlier entries alone" with test_tabs {
  play(() => {
    (ann, bo, di) = (actor("ann"), actor("bo"), actor("di"))
    ann.enter_stock("guppy", "2025-01-10", from: bo.id)
    ann.enter_stock("guppy", "2026-01-10", from: di.id)

    tab = ann.client.open_tab("/species/guppy")
    tab.click("I've got new stock")
    tab.type("Supplier", "bo")
    tab.type("Day you got them", "2027-01-05")
    tab.click("Add me to the line")
    expect tab.texts(css(".entry small"))
      == ["From bo, Jan 10, 2025", "From di, Jan 10, 2026", "From bo, Jan 5, 2027"]
  })
}

test "removing an entry spares those that share its source or its day" with test_tabs {
  play(() => {
    (ann, bo) = (actor("ann"), actor("bo"))
    ann.enter_stock("guppy", "2025-01-10", from: bo.id)
    ann.enter_stock("guppy", "2026-01-10", from: bo.id)
    ann.enter_stock("guppy", "2026-01-10")

    tab = ann.client.open_tab("/species/guppy")
    tab.click("Remove the stock from bo, Jan 10, 2026")
    expect tab.texts(css(".entry small"))
      == ["From bo, Jan 10, 2025", "From outside the club, Jan 10, 2026"]
  })
}

test "fish can't arrive tomorrow, from their own owner, or as an unlisted species" {
  play(() => {
    ann = actor("ann")
    (today, tomorrow) = (ann.days_ago(0), ann.days_ago(-1))
    expect ann.enter_stock("guppy", "{tomorrow}") fails e
      and e.message == "That day hasn't come yet."
    expect ann.enter_stock("guppy", "{today}", from: ann.id) fails e
      and e.message == "You can't be your own supplier."
    expect ann.enter_stock("shark", "{today}") fails e and e.kind is :not_found
  })
}

test "stock can be dated from 1950, and an earlier day is explained at its field" with test_tabs {
  play(() => {
    ann = actor("ann")
    too_early = "That's before 1950. Check the year."

    // The form has its own message for a year below 1000, which it doesn't send.
    (day, shown) = each(("0026-03-01", "Enter the year in full."), ("1949-12-31", too_early))
    expect ann.enter_stock("guppy", day) fails e and e.message == too_early and e.field == "day"
    tab = ann.client.open_tab("/species/guppy")
    tab.click("I keep this species")
    tab.type("Day you got them", day)
    tab.click("Add me to the line")
    expect who_keeps(ann, "guppy").is_empty()
    expect tab.has_text(css("div:has(> label > [name=day])"), shown)

    tab.type("Day you got them", "1950-01-01")
    tab.click("Add me to the line")
    expect tab.texts(css(".entry small")) == ["From outside the club, Jan 1, 1950"]
  })
}

test "an entry from before 1950 that's already saved stays until it's removed" {
  ancient = Entry { supplier_id: none, day: date("0026-03-01") }
  recent = Entry { supplier_id: none, day: date("2026-03-01") }
  var db = blank_board(), tx = saved_state.fake_tx("ann", recent.day.start_of_day())
  db.tanks.put(tank_of("ann", "guppy"), Tank { entries: [ancient] })

  add_arrival(edit db, edit tx, "guppy", none, recent.day)
  expect lines.one(backend.fake_user("ann"), db, "guppy").my_arrivals == [ancient, recent]
  remove_arrival(edit db, edit tx, "guppy", ancient)
  expect lines.one(backend.fake_user("ann"), db, "guppy").my_arrivals == [recent]
}

test "forty years of monthly stock fit in a tank, but a flood doesn't" {
  set_time_limit(5m)
  play(() => {
    (ann, bo) = (actor("ann"), actor("bo"))
    first = date("1985-01-01")
    for month in 0..500 {
      ann.enter_stock("guppy", "{first.plus_months(month) else never}")
    }

    expect ann.enter_stock("guppy", "2027-01-01") fails e and e.message.contains("500 entries")

    // Only another entry in that one tank is refused.
    ann.enter_stock("guppy", "{first}")
    ann.enter_stock("platy", "2027-01-01")
    bo.enter_stock("guppy", "2027-01-01", from: ann.id)
    ann.remove_entry("guppy", Entry { supplier_id: none, day: first })
    ann.enter_stock("guppy", "2027-01-01")
    expect bo.client.send(Server.lines.one("guppy")).tanks.size == 501
  })
}

test "entries that are sent at the same moment are each kept once" {
  play(() => {
    ann = actor("ann")
    days = ["2025-01-10", "2026-01-10", "2025-01-10"]
    simulate(only: [], () => {
      _ = tasks.map_index(days.size, i => ann.enter_stock("guppy", days[i]))
      saved = ann.stock_of("guppy")
      expect saved.map(entry => "{entry.day}").sorted() == ["2025-01-10", "2026-01-10"]
    })
  })
}
