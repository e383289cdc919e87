import tasks
import test_tabs { BrowserTab, css }
import server/scenarios { kill, start, wait }
import ./cast {
  Actor, Slip, actor, askers, club, date, first_keeper, notices, returning, shown, signed_in,
}
import ./lines
import ./main { play }
import ./standings

with scenarios

fn headings(tab: BrowserTab) -> List<Text> { tab.texts(css(".offer > .water")) }

fn count(reader: Actor) -> Text { shown(reader, "[href='/swap'] .tally") }

fn warning(reader: Actor) -> Text { shown(reader, ".alert.warning strong", "/species/discus") }

// ## Offering

test "a member offers what they keep, and withdraws it" with test_tabs {
  play(() => {
    (ann, bo, _, _) = club()
    anns = ann.client.open_tab("/")
    anns.click("Swap")
    expect anns.has_text(css(".empty"), "Nothing is on offer")
    expect not anns.is_visible("Offer some fish")

    tab = bo.client.open_tab("/swap")
    tab.click("Offer some fish")
    expect tab.texts(css("option")) == ["Discus"]
    for bags in ["0", "51"] {
      tab.type("How many bags?", bags)
      tab.click("Offer them")
      expect tab.has_text(css("dialog"), "Offer from 1 to 50 bags.")
    }

    tab.type("How many bags?", "50")
    tab.type("Note, if you like", "é".repeat(301))
    tab.click("Offer them")
    expect tab.has_text(css("dialog"), "Keep the note to 300 characters.")
    tab.type("Note, if you like", "é".repeat(300))
    tab.click("Offer them")
    expect not tab.is_visible("Offer some fish")

    anns.reload()
    expect headings(anns) == ["Discus From bo 50 of 50 bags free Down to one tank"]
    expect anns.texts(css(".offer q")) == ["é".repeat(300)]
    expect not anns.is_visible("Withdraw the offer of Discus from bo")
    tab.click("Withdraw the offer of Discus from bo")
    tab.click("Withdraw it")
    expect headings(tab).is_empty() and tab.is_visible("Offer some fish")
  })
}

test "an offer is of 1 to 50 bags of a species that its giver keeps, and hasn't on offer" {
  play(() => {
    (ann, bo, _, _) = club()
    expect ann.offer("discus", 1) fails e and e.message.contains("that you keep")
    expect bo.offer("shark", 1) fails e and e.kind is :not_found
    for bags in [0, 51] { expect post_offer(bo, bags) == 400 }

    expect ann.swaps().offers.is_empty() and post_offer(bo, 1) == 200
    id = copy bo.swaps().offers[0].id
    expect bo.offer("discus", 1) fails e and e.message.contains("already have an open offer")
    for other in [copy ann.client, signed_in("keeper")] {
      expect other.send(Server.swap.withdraw(id)) fails e and e.kind is :forbidden
    }

    expect ann.swaps().offers.map(it => Text(it.id)) == [id]
  })
}

// This can send a number that the page can't.
fn post_offer(giver: Actor, bags: Int) -> Int {
  body = `{"species_id": "discus", "note": "", "bags": ` + "{bags}}"
  giver.client.post("/_calls/swap/make_offer", body).status()
}

test "a species that's down to one tank comes first, and then the newest offer" with test_tabs {
  play(() => {
    (ann, bo, cy, di) = club()
    ann.enter_stock("guppy", "2026-01-10")
    _ = cy.log("guppy")
    _ = (bo.offer("discus", 1), ann.offer("guppy", 2), cy.offer("guppy", 3))
    bos = "Discus From bo 1 of 1 bag free"
    (anns, cys) = ("Guppy From ann 2 of 2 bags free", "Guppy From cy 3 of 3 bags free")
    tab = di.client.open_tab("/swap")
    expect headings(tab) == ["{bos} Down to one tank", cys, anns]

    di.enter_stock("discus", "2026-01-10")
    tab.reload()
    expect headings(tab) == [cys, anns, bos]
  })
}

// ## Asking

test "a freed bag goes to whoever has waited longest" with test_tabs {
  play(() => {
    (ann, bo, cy, di) = club()
    id = bo.offer("discus", 2)
    anns = ann.client.open_tab("/swap")
    anns.click("Ask for a bag of Discus from bo")
    expect headings(anns) == ["Discus From bo 1 of 2 bags free Down to one tank"]
    _ = (cy.ask(id), di.ask(id))
    expect askers(di) == "ann Reserved, cy Reserved, di No. 1 in the queue"
    expect count(bo) == "2" and count(ann) == ""

    anns.click("Cancel your request for Discus from bo")
    anns.click("Join the queue for Discus from bo")
    expect askers(ann) == "cy Reserved, di Reserved, ann No. 1 in the queue"

    bos = bo.client.open_tab("/swap")
    bos.click(css(".offer [aria-label^='Turn down cy']"))
    bos.click("Turn them down")
    for _ in 0..2 {
      expect askers(cy) == "di Reserved, ann Reserved"
      expect notices(cy) == "Your request for Discus from bo has ended. bo turned it down."
      expect notices(ann).is_empty() and notices(bo).is_empty()
      expect count(bo) == "2" and count(cy) == ""
      kill()
      start([])
    }
  })
}

test "a notice stays until it's dismissed, and an old request isn't its asker's new one"
    with test_tabs {
  play(() => {
    (ann, bo, _, _) = club()
    id = bo.offer("discus", 1)
    first = ann.ask(id)
    bo.turn_down(first)
    _ = ann.ask(id)
    expect bo.turn_down(first) fails e and e.message == "That request has ended."
    expect ann.cancel(first) fails e and e.kind is :not_found and askers(ann) == "ann Reserved"
    expect bo.client.send(Server.swap.dismiss(id, first.number)) fails e and e.kind is :not_found

    bo.client.send(Server.swap.withdraw(id))
    expect ann.ask(id) fails e and e.message == "That offer has closed."
    tab = ann.client.open_tab("/swap")
    ended = "Your request for Discus from bo has ended."
    expect tab.texts(css(".notice p"))
      == ["{ended} bo turned it down.", "{ended} bo withdrew the offer."]
    tab.click(css(".notice:has(+ .notice) button"))
    expect notices(ann) == "{ended} bo withdrew the offer."
  })
}

test "of two who ask for the last bag at the same moment, one queues" {
  play(() => {
    (ann, bo, cy, _) = club()
    id = bo.offer("discus", 1)
    racers = [ann, cy].map(it => it.client.new_call(Server.swap.ask(id)))
    simulate(only: [], () => {
      expect tasks.map_index(2, i => racers[i].send().status()) == [200, 200]
      requests = copy bo.swaps().offers[0].requests
      expect requests.map(it => it.turn) == [:reserved, :queued(1)]
      expect requests.map(it => Text(it.asker.name)).sorted() == ["ann", "cy"]

      (first, second) = if requests[0].asker.id == ann.id { (ann, cy) } else { (cy, ann) }
      slip = Slip { offer_id: id, number: requests[0].number }
      bo.hand_over(slip)
      first.deny(slip)
      expect first.stock_of("discus").is_empty()
      expect bo.swaps().offers[0].requests.map(it => (Text(it.asker.id), it.turn))
        == [(second.id, :reserved)]
    })
  })
}

test "disabling a member ends their request, and enabling them doesn't bring it back"
    with test_tabs {
  play(() => {
    (ann, bo, cy, _) = club()
    id = bo.offer("discus", 1)
    _ = (ann.ask(id), cy.ask(id))
    ann.leave()
    expect askers(cy) == "cy Reserved"
    ann.rejoin()
    back = returning("ann")
    expect askers(back) == "cy Reserved"
    _ = back.ask(id)
    expect askers(back) == "cy Reserved, ann No. 1 in the queue"
    expect notices(back) == "Your request for Discus from bo has ended. Your account was disabled."
  })
}

// ## Handing over

test "fish that are received enter the asker's tanks, dated the day of the hand-over"
    with test_tabs {
  play(() => {
    (ann, bo, cy, di) = club()
    id = bo.offer("discus", 1)
    (slip, _) = (ann.ask(id), cy.ask(id))
    bos = bo.client.open_tab("/swap")
    expect bos.texts(css(".errand p")) == ["A bag is reserved for ann."]
    bos.click(css(".errand button", text: "Handed over"))
    bos.close()
    expect count(bo) == "" and count(ann) == "1"
    expect askers(di) == "ann Handed over, cy No. 1 in the queue"
    expect warning(di) == "Only bo still keeps this species." and ann.stock_of("discus").is_empty()

    wait(48h)
    tab = ann.client.open_tab("/swap")
    expect tab.texts(css(".errand p")) == ["bo handed you a bag on Mar 1, 2027."]
    tab.set_network(:lost_reply(1))
    tab.click(css(".errand button", text: "Got them"))
    expect test_tabs.becomes_true(30s, () => tab.count(css(".errand, .tally, .offer")) == 0)
    tab.close()
    expect ann.confirm(slip) fails e and e.message.contains("already been received")
    expect shown(ann, ".entry small", "/species/discus") == "From bo, Mar 1, 2027"
    expect di.client.send(Server.lines.one("discus")).tanks
        .map(it => (Text(it.member.name), it.parent))
      == [("bo", none), ("ann", 0)]
    expect warning(di) == ""
    expect notices(cy) == "Your request for Discus from bo has ended. All the bags have gone."
    expect di.client.send(Server.standings.board(none)).standings.all(it => it.total == 0)
  })
}

test "nobody takes a step out of turn, or for someone else" {
  play(() => {
    (ann, bo, cy, _) = club()
    (keeper, id) = (first_keeper(), bo.offer("discus", 1))
    (anns, cys) = (ann.ask(id), cy.ask(id))
    var before = [ann, bo, cy].map(it => it.swaps())
    expect bo.offer("discus", 1) fails e and e.kind is :forbidden
    expect bo.ask(id) fails e and e.message == "You can't ask for your own fish."
    expect bo.hand_over(cys) fails e and e.message.contains("in the queue")
    expect ann.confirm(anns) fails e and e.message.contains("hasn't been handed over")
    expect ann.deny(anns) fails e and e.message.contains("hasn't been handed over")
    expect ann.ask(id) fails e and e.message.contains("already asked")
    expect keeper.hand_over(anns) fails e and e.kind is :forbidden
    expect keeper.turn_down(anns) fails e and e.kind is :forbidden
    expect keeper.cancel(anns) fails e and e.kind is :forbidden
    expect keeper.client.send(Server.swap.withdraw(id)) fails e and e.kind is :forbidden
    expect [ann, bo, cy].map(it => it.swaps()) == before

    bo.hand_over(anns)
    before = [ann, bo, cy].map(it => it.swaps())
    expect ann.cancel(anns) fails e and e.message.contains("already been handed over")
    expect bo.turn_down(anns) fails e and e.message.contains("already been handed over")
    for other in [bo, keeper] {
      expect other.confirm(anns) fails e and e.message.contains("Only whoever asked")
      expect other.deny(anns) fails e and e.message.contains("Only whoever asked")
      expect other.stock_of("discus").all(entry => entry.supplier_id is none)
    }

    expect [ann, bo, cy].map(it => it.swaps()) == before and ann.stock_of("discus").is_empty()
  })
}

test "a bag that never arrived is freed, and one whose entry is removed isn't" with test_tabs {
  play(() => {
    (ann, bo, cy, di) = club()
    id = bo.offer("discus", 2)
    (anns, cys, _) = (ann.ask(id), cy.ask(id), di.ask(id))
    bo.hand_over(anns)
    bo.hand_over(cys)
    ann.confirm(anns)
    ann.remove_entry("discus", ann.stock_of("discus")[0])
    expect ann.ask(id) fails e and e.message.contains("already asked")
    expect ann.confirm(anns) fails e and e.message.contains("already been received")
    expect askers(bo) == "ann Received, cy Handed over, di No. 1 in the queue"

    tab = cy.client.open_tab("/swap")
    tab.click(css(".errand button", text: "Didn't get them"))
    tab.click("End my request")
    expect askers(bo) == "ann Received, di Reserved" and notices(cy) == ""
  })
}

test "a hand-over stays unanswered while the asker's tank is full" {
  set_time_limit(5m)
  play(() => {
    (ann, bo, _, _) = club()
    slip = ann.ask(bo.offer("discus", 1))
    bo.hand_over(slip)
    for days in 1..=500 {
      ann.enter_stock("discus", "{date("2000-01-01").plus_days(days) else never}")
    }

    expect ann.confirm(slip) fails e and e.message.contains("500 entries")
    expect ann.swaps().errands.size == 1 and ann.swaps().offers.size == 1
    ann.remove_entry("discus", ann.stock_of("discus")[0])
    ann.confirm(slip)
    expect ann.stock_of("discus").last() == Entry { supplier_id: bo.id, day: ann.days_ago(0) }
  })
}

test "a cancel that races a hand-over either ends the request or is refused" {
  play(() => {
    (ann, bo, _, _) = club()
    Slip { offer_id, number } = ann.ask(bo.offer("discus", 1))
    racers = [
      ann.client.new_call(Server.swap.cancel(offer_id, number)),
      bo.client.new_call(Server.swap.hand_over(offer_id, number)),
    ]
    simulate(only: [], () => {
      replies = tasks.map_index(2, i => racers[i].send().status())
      outcome = "{replies[0]}, {replies[1]}, {ann.swaps().errands.size}"
      expect outcome is "200, 404, 0" | "403, 200, 1"
    })
  })
}

// ## Closing

type Parting = says_so | removes_the_entry | is_disabled

fn Parting.befall(self, bo: Actor) {
  entry = Entry { supplier_id: none, day: date("2025-01-10") }
  match self {
    :says_so => bo.stop_keeping("discus")
    :removes_the_entry => bo.remove_entry("discus", entry)
    :is_disabled => bo.leave()
  }
}

fn Parting.undo(self, bo: Actor) {
  match self {
    :says_so => bo.still_keep("discus")
    :removes_the_entry => bo.enter_stock("discus", "2025-01-10")
    :is_disabled => bo.rejoin()
  }
}

test "an offer closes for good when its giver no longer keeps the species" {
  play(() => {
    (ann, bo, cy, _) = club()
    cy.enter_stock("discus", "2026-01-10")
    (cys, _) = (cy.offer("discus", 1), bo.offer("discus", 2))
    parting = each(Parting.says_so, Parting.removes_the_entry, Parting.is_disabled)
    parting.befall(bo)
    expect ann.swaps().offers.map(it => Text(it.id)) == [copy cys]
    parting.undo(bo)
    expect ann.swaps().offers.map(it => Text(it.id)) == [cys]
  })
}

test "a hand-over outlasts its offer, and the other askers are told why it closed" with test_tabs {
  play(() => {
    (ann, bo, cy, di) = club()
    id = bo.offer("discus", 2)
    (slip, _, _) = (ann.ask(id), cy.ask(id), di.ask(id))
    bo.hand_over(slip)
    parting = each(Parting.says_so, Parting.removes_the_entry, Parting.is_disabled)
    parting.befall(bo)
    why = if parting is :is_disabled { "left the club" } else { "stopped keeping the species" }
    for asker in [cy, di] {
      expect notices(asker)
        == "Your request for Discus from bo has ended. The offer closed when bo {why}."
    }

    expect notices(ann) == "" and count(ann) == "1"
    tab = ann.client.open_tab("/swap")
    tab.click("Got them: Discus from bo")
    expect warning(cy) == "Only ann still keeps this species."
    parting.undo(bo)
    expect cy.swaps().offers.is_empty()
  })
}

test "deleting or correcting a brood closes an offer only if it was the last word for it" {
  play(() => {
    ann = actor("ann")
    had_stopped = each(false, true)
    if had_stopped {
      ann.enter_stock("guppy", "2025-01-10")
      ann.stop_keeping("guppy")
    }

    broods = [ann.log("guppy"), ann.log("guppy")]
    _ = ann.offer("guppy", 1)
    is_deleted = each(false, true)
    for id in broods {
      expect ann.swaps().offers.size == 1
      if is_deleted { ann.delete(id) } else { ann.correct(id, "platy") }
    }

    expect ann.swaps().offers.is_empty()
  })
}

// ## Finding it

test "the one-tank warning invites its last member to offer, and then leads to that"
    with test_tabs {
  play(() => {
    (_, bo, _, di) = club()
    dis = di.client.open_tab("/species/discus")
    expect dis.has_text(css(".alert"), "bo hasn't any on offer yet.")
    expect not dis.is_visible("Make an offer") and not dis.is_visible("Offer some fish")

    bos = bo.client.open_tab("/species/discus")
    bos.click("Make an offer")
    bos.type("How many bags?", "3")
    bos.click("Offer them")
    expect headings(bos) == ["Discus From bo 3 of 3 bags free Down to one tank"]
    expect not bos.is_visible("Make an offer") and not bos.is_visible("Offer some fish")

    dis.reload()
    dis.click("See bo's offer")
    expect dis.title() == "Swap" and dis.texts(css(".sought > .water")) == headings(bos)
  })
}

test "a species' page has its own open offers, and lets those who keep it make one" with test_tabs {
  play(() => {
    (ann, bo, cy, _) = club()
    for keeper in [ann, cy] { keeper.enter_stock("guppy", "2026-01-10") }
    _ = bo.offer("discus", 1)
    cy.client.send(Server.swap.withdraw(cy.offer("guppy", 9)))
    _ = cy.offer("guppy", 2)
    tab = ann.client.open_tab("/species/guppy")
    tab.click("Offer some fish")
    tab.type("How many bags?", "4")
    tab.click("Offer them")
    tab.click("Ask for a bag of Guppy from cy")
    expect headings(tab) == ["Guppy From ann 4 of 4 bags free", "Guppy From cy 1 of 2 bags free"]
  })
}
