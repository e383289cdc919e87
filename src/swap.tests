import calls { Edit }
import tasks
import test_tabs { BrowserTab, css }
import server/scenarios { kill, start }
import ./account { signed_in }
import ./cast { Actor, actor }
import ./main { play }
import ./state { Arrival }
import ./tanks
import ./nursery

with scenarios

// Bo has one entry of discus, from outside the club.
fn club() -> (Actor, Actor, Actor, Actor) {
  (ann, bo, cy, di) = (actor("ann"), actor("bo"), actor("cy"), actor("di"))
  bo.enter_stock("discus", "2025-01-10")
  (ann, bo, cy, di)
}

fn headings(tab: BrowserTab) -> List<Text> { tab.texts(css(".offer > .water")) }

// Who has asked, as a newly opened Swap screen lists them.
fn askers(reader: Actor) -> Text { shown(reader, ".asker") }

fn notices(reader: Actor) -> Text { shown(reader, ".notice p") }

fn shown(reader: Actor, selector: Str, address: Str = "/swap") -> Text {
  tab = reader.client.open_tab(address)
  texts = tab.texts(css(selector)).join(", ")
  tab.close()
  texts
}

// ## Offering

test "a member offers what they keep, and withdraws it" with test_tabs {
  play(() => {
    (ann, bo, _, _) = club()
    anns = ann.client.open_tab("/")
    anns.click("Swap")
    expect anns.has_text(css(".empty"), "Nothing is on offer")
    expect not anns.is_visible("Offer some fish")

    tab = bo.client.open_tab("/swap")
    tab.click("Offer some fish")
    expect tab.texts(css("option")) == ["Discus"]
    for bags in ["0", "51"] {
      tab.type("How many bags?", bags)
      tab.click("Offer them")
      expect tab.has_text(css("dialog"), "Offer from 1 to 50 bags.")
    }

    tab.type("How many bags?", "50")
    tab.type("Note, if you like", "é".repeat(301))
    tab.click("Offer them")
    expect tab.has_text(css("dialog"), "Keep the note to 300 characters.")
    tab.type("Note, if you like", "é".repeat(300))
    tab.click("Offer them")
    expect not tab.is_visible("Offer some fish")

    anns.reload()
    expect headings(anns) == ["Discus From bo 50 of 50 bags free Down to one tank"]
    expect anns.texts(css(".offer q")) == ["é".repeat(300)]
    expect not anns.is_visible("Withdraw the offer of Discus from bo")
    tab.click("Withdraw the offer of Discus from bo")
    tab.click("Withdraw it")
    expect headings(tab).is_empty() and tab.is_visible("Offer some fish")
  })
}

test "an offer is of 1 to 50 bags of a species that its giver keeps, and hasn't on offer" {
  play(() => {
    (ann, bo, _, _) = club()
    expect ann.offer("discus", 1) fails e and e.message.contains("that you keep")
    expect bo.offer("shark", 1) fails e and e.kind is :not_found
    for bags in [0, 51] { expect post_offer(bo, bags) == 400 }

    expect ann.swaps().offers.is_empty() and post_offer(bo, 1) == 200
    id = copy bo.swaps().offers[0].id
    expect bo.offer("discus", 1) fails e and e.message.contains("already have an open offer")
    for other in [copy ann.client, signed_in("keeper")] {
      expect other.send(Server.swap.withdraw(id)) fails e and e.kind is :forbidden
    }

    expect ann.swaps().offers.map(it => Text(it.id)) == [id]
  })
}

// This can send a number that the page can't.
fn post_offer(giver: Actor, bags: Int) -> Int {
  body = `{"species_id": "discus", "note": "", "bags": ` + "{bags}}"
  giver.client.post("/_calls/swap/make_offer", body).status()
}

test "a species that's down to one tank comes first, and then the newest offer" with test_tabs {
  play(() => {
    (ann, bo, cy, di) = club()
    ann.enter_stock("guppy", "2026-01-10")
    _ = cy.log("guppy")
    _ = (bo.offer("discus", 1), ann.offer("guppy", 2), cy.offer("guppy", 3))
    bos = "Discus From bo 1 of 1 bag free"
    (anns, cys) = ("Guppy From ann 2 of 2 bags free", "Guppy From cy 3 of 3 bags free")
    tab = di.client.open_tab("/swap")
    expect headings(tab) == ["{bos} Down to one tank", cys, anns]

    di.enter_stock("discus", "2026-01-10")
    tab.reload()
    expect headings(tab) == [cys, anns, bos]
  })
}

// ## Asking

test "a freed bag goes to whoever has waited longest" with test_tabs {
  play(() => {
    (ann, bo, cy, di) = club()
    id = bo.offer("discus", 2)
    anns = ann.client.open_tab("/swap")
    anns.click("Ask for a bag of Discus from bo")
    expect headings(anns) == ["Discus From bo 1 of 2 bags free Down to one tank"]
    _ = (cy.ask(id), di.ask(id))
    expect askers(di) == "ann Reserved, cy Reserved, di No. 1 in the queue"

    anns.click("Cancel your request for Discus from bo")
    anns.click("Join the queue for Discus from bo")
    expect askers(ann) == "cy Reserved, di Reserved, ann No. 1 in the queue"

    bos = bo.client.open_tab("/swap")
    bos.click("Turn down cy for Discus from bo")
    bos.click("Turn them down")
    for _ in 0..2 {
      expect askers(cy) == "di Reserved, ann Reserved"
      expect notices(cy) == "Your request for Discus from bo has ended. bo turned it down."
      expect notices(ann).is_empty() and notices(bo).is_empty()
      kill()
      start([])
    }
  })
}

test "a notice stays until it's dismissed, and an old request isn't its asker's new one"
    with test_tabs {
  play(() => {
    (ann, bo, _, _) = club()
    id = bo.offer("discus", 1)
    first = ann.ask(id)
    bo.turn_down(first)
    _ = ann.ask(id)
    expect bo.turn_down(first) fails e and e.message == "That request has ended."
    expect ann.cancel(first) fails e and e.kind is :not_found and askers(ann) == "ann Reserved"
    expect bo.client.send(Server.swap.dismiss(id, first.number)) fails e and e.kind is :not_found

    bo.client.send(Server.swap.withdraw(id))
    expect ann.ask(id) fails e and e.message == "That offer has closed."
    tab = ann.client.open_tab("/swap")
    ended = "Your request for Discus from bo has ended."
    expect tab.texts(css(".notice p"))
      == ["{ended} bo turned it down.", "{ended} bo withdrew the offer."]
    tab.click(css(".notice:has(+ .notice) button"))
    expect notices(ann) == "{ended} bo withdrew the offer."
  })
}

test "of two who ask for the last bag at the same moment, one queues" {
  play(() => {
    (ann, bo, cy, _) = club()
    id = bo.offer("discus", 1)
    racers = [ann, cy].map(it => it.client.new_call(Server.swap.ask(id)))
    simulate(only: [], () => {
      expect tasks.map_index(2, i => racers[i].send().status()) == [200, 200]
      requests = copy bo.swaps().offers[0].requests
      expect requests.map(it => it.turn) == [:reserved, :queued(1)]
      expect requests.map(it => Text(it.asker.name)).sorted() == ["ann", "cy"]
    })
  })
}

test "disabling a member ends their request, and enabling them doesn't bring it back"
    with test_tabs {
  play(() => {
    (ann, bo, cy, _) = club()
    id = bo.offer("discus", 1)
    _ = (ann.ask(id), cy.ask(id))
    ann.leave()
    expect askers(cy) == "cy Reserved"
    ann.rejoin()
    back = Actor { ..ann, client: signed_in("ann") }
    expect askers(back) == "cy Reserved"
    _ = back.ask(id)
    expect askers(back) == "cy Reserved, ann No. 1 in the queue"
    expect notices(back) == "Your request for Discus from bo has ended. Your account was disabled."
  })
}

// ## Closing

type Parting = says_so | removes_the_entry | is_disabled

fn Parting.befall(self, bo: Actor) {
  entry = Arrival { supplier_id: none, day: cast.date("2025-01-10") }
  match self {
    :says_so => bo.client.send(Server.tanks.set_stopped("discus", true))
    :removes_the_entry => bo.client.send(Server.tanks.remove_arrival("discus", entry))
    :is_disabled => bo.leave()
  }
}

fn Parting.undo(self, bo: Actor) {
  match self {
    :says_so => bo.client.send(Server.tanks.set_stopped("discus", false))
    :removes_the_entry => bo.enter_stock("discus", "2025-01-10")
    :is_disabled => bo.rejoin()
  }
}

test "an offer closes for good when its giver no longer keeps the species" {
  play(() => {
    (ann, bo, cy, _) = club()
    cy.enter_stock("discus", "2026-01-10")
    (cys, _) = (cy.offer("discus", 1), bo.offer("discus", 2))
    parting = each(Parting.says_so, Parting.removes_the_entry, Parting.is_disabled)
    parting.befall(bo)
    expect ann.swaps().offers.map(it => Text(it.id)) == [copy cys]
    parting.undo(bo)
    expect ann.swaps().offers.map(it => Text(it.id)) == [cys]
  })
}

test "deleting or correcting a brood closes an offer only if it was the last word for it" {
  play(() => {
    ann = actor("ann")
    had_stopped = each(false, true)
    if had_stopped {
      ann.enter_stock("guppy", "2025-01-10")
      ann.client.send(Server.tanks.set_stopped("guppy", true))
    }

    broods = [ann.log("guppy"), ann.log("guppy")]
    _ = ann.offer("guppy", 1)
    is_deleted = each(false, true)
    for id in broods {
      expect ann.swaps().offers.size == 1
      if is_deleted {
        ann.client.send(Server.nursery.delete(ann.sees(id)))
      } else {
        was = ann.client.send(Server.nursery.entry_to_correct(id))
        change = Edit.of(was, nursery.Entry { ..was, species_id: "platy" })
        _ = ann.client.send(Server.nursery.correct(id, change))
      }
    }

    expect ann.swaps().offers.is_empty()
  })
}
