import tasks
import test_tabs { css }
import server/scenarios
import ./cast { actor }
import ./lines
import ./main { play }

with scenarios

test "more stock from the same supplier leaves the earlier entries alone" with test_tabs {
  play(() => {
    (ann, bo, di) = (actor("ann"), actor("bo"), actor("di"))
    ann.enter_stock("guppy", "2025-01-10", from: bo)
    ann.enter_stock("guppy", "2026-01-10", from: di)

    tab = ann.client.open_tab("/species/guppy")
    tab.click("I've got new stock")
    tab.type("Supplier", "bo")
    tab.type("Day you got them", "2027-01-05")
    tab.click("Add me to the line")
    expect tab.texts(css(".arrival small"))
      == ["From bo, Jan 10, 2025", "From di, Jan 10, 2026", "From bo, Jan 5, 2027"]
  })
}

test "removing an entry spares those that share its source or its day" with test_tabs {
  play(() => {
    (ann, bo) = (actor("ann"), actor("bo"))
    ann.enter_stock("guppy", "2025-01-10", from: bo)
    ann.enter_stock("guppy", "2026-01-10", from: bo)
    ann.enter_stock("guppy", "2026-01-10")

    tab = ann.client.open_tab("/species/guppy")
    tab.click("Remove the stock from bo, Jan 10, 2026")
    expect tab.texts(css(".arrival small"))
      == ["From bo, Jan 10, 2025", "From outside the club, Jan 10, 2026"]
  })
}

test "entries that are sent at the same moment are each kept once" {
  play(() => {
    ann = actor("ann")
    days = ["2025-01-10", "2026-01-10", "2025-01-10"]
    simulate(only: [], () => {
      _ = tasks.map_index(days.size, i => ann.enter_stock("guppy", days[i]))
      saved = ann.client.send(Server.lines.one("guppy")).my_arrivals
      expect saved.map(entry => "{entry.day}").sorted() == ["2025-01-10", "2026-01-10"]
    })
  })
}
