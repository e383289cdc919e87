import test_tabs { BrowserTab, css }
import server/scenarios
import ./account { signed_in }
import ./cast { Actor, actor }
import ./main { play }

with scenarios

// Bo has one entry of discus, from outside the club.
fn club() -> (Actor, Actor, Actor, Actor) {
  (ann, bo, cy, di) = (actor("ann"), actor("bo"), actor("cy"), actor("di"))
  bo.enter_stock("discus", "2025-01-10")
  (ann, bo, cy, di)
}

fn headings(tab: BrowserTab) -> List<Text> { tab.texts(css(".offer > .water")) }

// ## Offering

test "a member offers what they keep, and withdraws it" with test_tabs {
  play(() => {
    (ann, bo, _, _) = club()
    anns = ann.client.open_tab("/")
    anns.click("Swap")
    expect anns.has_text(css(".empty"), "Nothing is on offer")
    expect not anns.is_visible("Offer some fish")

    tab = bo.client.open_tab("/swap")
    tab.click("Offer some fish")
    expect tab.texts(css("option")) == ["Discus"]
    for bags in ["0", "51"] {
      tab.type("How many bags?", bags)
      tab.click("Offer them")
      expect tab.has_text(css("dialog"), "Offer from 1 to 50 bags.")
    }

    tab.type("How many bags?", "50")
    tab.type("Note, if you like", "é".repeat(301))
    tab.click("Offer them")
    expect tab.has_text(css("dialog"), "Keep the note to 300 characters.")
    tab.type("Note, if you like", "é".repeat(300))
    tab.click("Offer them")
    expect not tab.is_visible("Offer some fish")

    anns.reload()
    expect headings(anns) == ["Discus From bo 50 bags Down to one tank"]
    expect anns.texts(css(".offer q")) == ["é".repeat(300)]
    expect not anns.is_visible("Withdraw the offer of Discus from bo")
    tab.click("Withdraw the offer of Discus from bo")
    tab.click("Withdraw it")
    expect headings(tab).is_empty() and tab.is_visible("Offer some fish")
  })
}

test "an offer is of 1 to 50 bags of a species that its giver keeps, and hasn't on offer" {
  play(() => {
    (ann, bo, _, _) = club()
    expect ann.offer("discus", 1) fails e and e.message.contains("that you keep")
    expect bo.offer("shark", 1) fails e and e.kind is :not_found
    for bags in [0, 51] { expect post_offer(bo, bags) == 400 }

    expect ann.swaps().offers.is_empty() and post_offer(bo, 1) == 200
    id = copy bo.swaps().offers[0].id
    expect bo.offer("discus", 1) fails e and e.message.contains("already have an open offer")
    for other in [copy ann.client, signed_in("keeper")] {
      expect other.send(Server.swap.withdraw(id)) fails e and e.kind is :forbidden
    }

    expect ann.swaps().offers.map(it => Text(it.id)) == [id]
  })
}

// This can send a number that the page can't.
fn post_offer(giver: Actor, bags: Int) -> Int {
  body = `{"species_id": "discus", "note": "", "bags": ` + "{bags}}"
  giver.client.post("/_calls/swap/make_offer", body).status()
}

test "a species that's down to one tank comes first, and then the newest offer" with test_tabs {
  play(() => {
    (ann, bo, cy, di) = club()
    ann.enter_stock("guppy", "2026-01-10")
    _ = cy.log("guppy")
    _ = (bo.offer("discus", 1), ann.offer("guppy", 2), cy.offer("guppy", 3))
    tab = di.client.open_tab("/swap")
    expect headings(tab)
      == ["Discus From bo 1 bag Down to one tank", "Guppy From cy 3 bags", "Guppy From ann 2 bags"]

    di.enter_stock("discus", "2026-01-10")
    tab.reload()
    expect headings(tab)
      == ["Guppy From cy 3 bags", "Guppy From ann 2 bags", "Discus From bo 1 bag"]
  })
}
