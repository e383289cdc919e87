import test_tabs { css }
import server/scenarios
import ./cast { actor }
import ./main { play }

test "more stock from the same supplier leaves the earlier entries alone"
    with scenarios, test_tabs {
  play(() => {
    (ann, bo, di) = (actor("ann"), actor("bo"), actor("di"))
    ann.enter_stock("guppy", "2025-01-10", from: bo)
    ann.enter_stock("guppy", "2026-01-10", from: di)

    tab = ann.client.open_tab("/species/guppy")
    tab.click("I've got new stock")
    tab.type("Supplier", "bo")
    tab.type("Day you got them", "2027-01-05")
    tab.click("Add me to the line")
    expect tab.texts(css(".arrival small"))
      == ["From bo, Jan 10, 2025", "From di, Jan 10, 2026", "From bo, Jan 5, 2027"]
  })
}
