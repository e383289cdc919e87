import test_tabs { css }
import server/scenarios { wait }
import ./brood_cards
import ./cast { actor }
import ./main { play }

with scenarios

test "a member logs a spawning, and watches it come of age" with test_tabs {
  play(() => {
    (ann, _) = (actor("ann"), actor("bo"))
    tab = ann.client.open_tab("/nursery")
    expect tab.has_text(css(".empty"), "Nothing has hatched yet")
    tab.click("Log a spawning")
    tab.type(css("[role=combobox]"), "pulcher")
    tab.click("Kribensis")
    tab.type("Day the fry hatched or were born", "2027-01-01")
    tab.type("Whose stock were the parents?", "bo")
    expect tab.texts(css(".prospects p"))
      == ["20 points for you", "and a bonus of 10 for bo", "Old enough to count on Mar 2, 2027"]
    tab.click("Log it")
    expect tab.texts(css(".brood small"))
      == ["Hatched Jan 1, 2027 · bo's stock", "Day 59 of 60 · count on Mar 2, 2027"]
    expect tab.texts(css("h2")) == ["Growing on"]

    tab.close()
    wait(15h)
    expect ann.client.open_tab("/nursery").texts(css("h2")) == ["Old enough to count"]
  })
}

test "a mistaken date is explained, and what was typed stays" with test_tabs {
  play(() => {
    tab = actor("ann").client.open_tab("/nursery/new?species=guppy")
    tab.type("Notes", "Rainwater did it")
    tab.type("Day the fry hatched or were born", "2027-03-02")
    tab.click("Log it")
    expect tab.has_text(css("form"), "That day hasn't come yet.")
    tab.type("Day the fry hatched or were born", "2026-02-28")
    tab.click("Log it")
    expect tab.has_text(css("form"), "within a year") and tab.value("Notes") == "Rainwater did it"
    tab.type("Day the fry hatched or were born", "2026-03-01")
    tab.click("Log it")
    expect tab.texts(css(".brood small")) == ["Hatched Mar 1, 2026 · own or shop stock"]
  })
}

test "a brood needs a listed species, and a supplier who is another member" {
  play(() => {
    ann = actor("ann")
    expect ann.log("shark") fails e and e.message == "Choose a species from the list."
    expect ann.log("guppy", from: ann) fails e and e.message.contains("your own supplier")
    expect ann.log("guppy", from: cast.Actor { ..ann, id: "nobody" }) fails e
      and e.message == "Choose a supplier from the list."
  })
}

test "a spawning is logged once, whatever the network does" with test_tabs {
  play(() => {
    ann = actor("ann")
    tab = ann.client.open_tab("/nursery/new?species=guppy")
    tab.set_network(each(:lost_request(1), :lost_reply(1), :repeat(5s)))
    tab.click("Log it")
    wait(45s)
    expect ann.client.send(Server.brood_cards.mine()).size == 1
  })
}
