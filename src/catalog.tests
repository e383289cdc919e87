import test_tabs { css }
import server/scenarios { anonymous }
import ./account { joined }
import ./main { play }

with scenarios

test "a member finds species by either name, under their grades" with test_tabs {
  play(() => {
    tab = joined("ann").open_tab("/")
    expect tab.count(css(".tile")) == 22
    tab.type("Search species", "DANIO")
    expect tab.texts(css(".tile strong")) == ["Zebra danio", "Celestial pearl danio"]
    expect tab.texts(css("section hgroup p")) == [
      "10 points for the breeder, and 5 for the supplier",
      "30 points for the breeder, and 15 for the supplier",
    ]
    tab.type("Search species", "poecilia")
    expect tab.texts(css(".tile strong")) == ["Endler's livebearer", "Guppy"]
    tab.type("Search species", "shark")
    expect tab.has_text(css(".empty"), "No species matches")
  })
}

test "a visitor can't see the list" {
  play(() => {
    expect anonymous().send(Server.catalog.list()) fails e and e.kind is :signed_out
  })
}
