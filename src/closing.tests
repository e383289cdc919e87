// A member is asked before a step of their own closes their offer.
import calls { Edit }
import tasks
import test_tabs { BrowserTab, css }
import server/scenarios
import ./brood_cards { BroodCard }
import ./cast { Actor, actor, askers, club, notices, who_keeps }
import ./main { play }
import ./nursery { SpawningForm }
import ./tanks

with scenarios, test_tabs

// All that the dialog says, or "" if none is open.
fn question(tab: BrowserTab) -> Text { tab.texts(css("dialog[open]")).join("") }

fn cancel(tab: BrowserTab) { tab.click(css("dialog button", text: "Cancel")) }
fn go_on(tab: BrowserTab) { tab.click(css("dialog button.danger")) }

const remove_bos = "Remove the stock from outside the club, Jan 10, 2025"

test "removing a last entry asks first, and entering the right one first keeps the offer" {
  play(() => {
    (ann, bo, cy, _) = club()
    id = bo.offer("discus", 1)
    _ = (ann.ask(id), cy.ask(id))
    tab = bo.client.open_tab("/species/discus")
    tab.click(remove_bos)
    expect question(tab)
      .contains("Your offer of Discus would close for good, and 2 requests would end.")
    expect question(tab).contains("Entering the right stock first keeps the offer.")
    cancel(tab)
    expect bo.stock_of("discus").size == 1 and askers(bo) == "ann Reserved, cy No. 1 in the queue"

    bo.enter_stock("discus", "2025-02-10")
    tab.reload()
    tab.click(remove_bos)
    expect question(tab) == ""
    expect tab.texts(css(".entry small")) == ["From outside the club, Feb 10, 2025"]
    expect askers(bo) == "ann Reserved, cy No. 1 in the queue"
  })
}

test "saying that you've stopped asks first, and a hand-over isn't counted or ended" {
  play(() => {
    (ann, bo, cy, di) = club()
    id = bo.offer("discus", 1)
    (slip, _, _) = (ann.ask(id), cy.ask(id), di.ask(id))
    bo.hand_over(slip)
    tab = bo.client.open_tab("/species/discus")
    tab.click("I no longer keep it")
    expect question(tab)
      .contains("Your offer of Discus would close for good, and 2 requests would end.")
    go_on(tab)
    expect bo.swaps().offers.is_empty()
    for asker in [cy, di] {
      expect notices(asker).ends_with("The offer closed when bo stopped keeping the species.")
    }

    tab.click("I still keep it")
    tab.click("I no longer keep it")
    expect question(tab) == "" and tab.is_visible("You used to keep this species.")
    ann.client.open_tab("/swap").click("Got them: Discus from bo")
    expect who_keeps(bo, "discus") == ["ann"]
  })
}

test "deleting a last brood or correcting its species asks first, but correcting its note doesn't" {
  play(() => {
    (ann, _, cy, _) = club()
    id = ann.log("guppy")
    _ = cy.ask(ann.offer("guppy", 1))
    warning = "Your offer of Guppy would close for good, and 1 request would end."
    tab = ann.client.open_tab("/broods/{id}")
    tab.click("Delete")
    expect question(tab).contains("Delete this brood?") and question(tab).contains(warning)
    cancel(tab)
    expect question(tab) == ""

    tab.click("Correct")
    tab.type(css("[role=combobox]"), "Platy")
    tab.click("Save")
    expect question(tab).contains(warning)
    cancel(tab)
    expect ann.card(id).listed.id == "guppy" and askers(cy) == "cy Reserved"

    tab.type(css("[role=combobox]"), "Guppy")
    tab.type("Notes", "Java moss")
    tab.click("Save")
    expect question(tab) == "" and tab.is_visible("Java moss") and askers(cy) == "cy Reserved"
  })
}

test "stock that's entered again after a stop is one entry, and removing it leaves no trace" {
  play(() => {
    (_, bo, _, _) = club()
    bo.stop_keeping("discus")
    bo.enter_stock("discus", "2025-01-10")
    expect bo.stock_of("discus").size == 1 and who_keeps(bo, "discus") == ["bo"]

    tab = bo.client.open_tab("/species/discus")
    tab.click(remove_bos)
    expect question(tab) == "" and tab.count(css(".alert")) == 0
    expect tab.has_text(css(".empty"), "Nobody in the club has had this species yet.")
  })
}

test "removing the only entry since a stop asks first, though an earlier entry stays" {
  play(() => {
    (ann, bo, cy, _) = club()
    bo.stop_keeping("discus")
    bo.enter_stock("discus", "2024-06-01", from: cy.id)
    _ = ann.ask(bo.offer("discus", 1))
    tab = bo.client.open_tab("/species/discus")
    tab.click("Remove the stock from cy, Jun 1, 2024")
    expect question(tab)
      == [
        "Remove this entry?",
        "Your offer of Discus would close for good, and 1 request would end.",
        "Entering the right stock first keeps the offer.",
        "Cancel Remove it",
      ].join(" ")

    go_on(tab)
    expect tab.texts(css(".entry small")) == ["From outside the club, Jan 10, 2025"]
    expect tab.is_visible("You used to keep this species.")
    expect tab.texts(css(".alert")) == ["Nobody in the club keeps this species any more."]
    expect notices(ann).ends_with("The offer closed when bo stopped keeping the species.")
  })
}

test "giving up one species leaves the offer of another alone" {
  play(() => {
    (ann, bo, cy, _) = club()
    bo.enter_stock("guppy", "2025-01-10")
    (discus, guppies) = (bo.offer("discus", 1), bo.offer("guppy", 1))
    _ = (ann.ask(discus), cy.ask(discus), ann.ask(guppies))
    tab = bo.client.open_tab("/species/guppy")
    tab.click("I no longer keep it")
    expect question(tab)
      == [
        "Stop keeping this species?",
        "Your offer of Guppy would close for good, and 1 request would end.",
        "Cancel Close my offer",
      ].join(" ")

    go_on(tab)
    expect notices(ann)
      == "Your request for Guppy from bo has ended. The offer closed when bo stopped keeping the species."
    expect notices(cy) == "" and askers(cy) == "ann Reserved, cy No. 1 in the queue"
  })
}

test "losing a last brood keeps the offer, and deleting it asks once and closes it" {
  play(() => {
    (ann, _, cy, _) = club()
    id = ann.log("guppy")
    _ = cy.ask(ann.offer("guppy", 1))
    tab = ann.client.open_tab("/broods/{id}")
    tab.click("The fry didn't make it")
    expect question(tab).contains("Did none of the fry") and not question(tab).contains("offer")
    tab.click("Mark as lost")
    expect who_keeps(cy, "guppy") == ["ann"] and askers(cy) == "cy Reserved"

    tab.click("Delete")
    expect question(tab)
      == [
        "Delete this brood?",
        "It will be as if you had never logged it.",
        "Your offer of Guppy would close for good, and 1 request would end.",
        "Cancel Delete it",
      ].join(" ")

    go_on(tab)
    expect question(tab) == "" and tab.address() == "/nursery"
    expect notices(cy).ends_with("The offer closed when ann stopped keeping the species.")
  })
}

test "a correction that's agreed to and then refused keeps the offer" {
  play(() => {
    (ann, _, cy, _) = club()
    id = ann.log("guppy")
    _ = cy.ask(ann.offer("guppy", 1))
    tab = ann.client.open_tab("/nursery/{id}/correct")
    tab.type(css("[role=combobox]"), "Platy")
    tab.type("Day the fry hatched or were born", "2027-03-02")
    tab.click("Save")
    expect question(tab)
      == [
        "Change this brood's species?",
        "Your offer of Guppy would close for good, and 1 request would end.",
        "Cancel Change it",
      ].join(" ")

    go_on(tab)
    expect tab.has_text(
      css("form.spawning"),
      "That day hasn't come yet. Log the brood once the fry have hatched.",
    )
    expect ann.card(id).listed.id == "guppy" and askers(cy) == "cy Reserved"
  })
}

// ## A page that's behind

test "the server refuses each step unless its giver agreed to what it would end now" {
  play(() => {
    (ann, bo, cy, _) = club()
    brood_id = bo.log("guppy")
    offers = [bo.offer("discus", 1), bo.offer("guppy", 1)]
    (discus, guppies) = if each(false, true) {
      (bo.preview("discus", :stop), bo.preview("guppy", :stop))
    } else {
      (none, none)
    }

    for id in offers { _ = ann.ask(id) }

    before = (cy.swaps(), bo.stock_of("discus"), broods_of(bo))
    was = bo.client.send(Server.nursery.entry_to_correct(brood_id))
    to_platy = Edit.of(was, SpawningForm { ..was, species_id: "platy" })
    for reply in [
      bo.client.post_call(Server.tanks.set_stopped("discus", true, discus)),
      bo.client.post_call(Server.tanks.remove_arrival("discus", bo.stock_of("discus")[0], discus)),
      bo.client.post_call(Server.nursery.delete(bo.sees(brood_id), guppies)),
      bo.client.post_call(Server.nursery.correct(brood_id, to_platy, guppies)),
    ] {
      expect reply.status() == 400
    }

    expect (cy.swaps(), bo.stock_of("discus"), broods_of(bo)) == before
  })
}

test "a request that comes while the question is open is in the next one" {
  play(() => {
    (ann, bo, _, _) = club()
    id = bo.offer("discus", 1)
    tab = bo.client.open_tab("/species/discus")
    tab.click("I no longer keep it")
    expect question(tab).contains("0 requests would end")
    _ = ann.ask(id)
    scenarios.wait(2s)
    go_on(tab)
    expect tab.screen().contains("Your offer of Discus has just changed, so nothing was done.")
    tab.click("I no longer keep it")
    expect question(tab).contains("1 request would end")
    go_on(tab)
    expect bo.swaps().offers.is_empty()
  })
}

test "a brood isn't deleted if it's corrected while the question is open" {
  play(() => {
    ann = actor("ann")
    id = ann.log("guppy")
    tab = ann.client.open_tab("/broods/{id}")
    tab.click("Delete")
    ann.correct(id, "platy")
    scenarios.wait(15s)
    go_on(tab)
    expect tab.has_text(css("body"), "has changed since") and ann.card(id).listed.id == "platy"
  })
}

test "of two last entries that are removed at the same moment, one stays with the offer" {
  play(() => {
    (_, bo, _, _) = club()
    bo.enter_stock("discus", "2025-02-10")
    _ = bo.offer("discus", 1)
    racers = bo.stock_of("discus")
      .map(it => bo.client.new_call(Server.tanks.remove_arrival("discus", it, none)))
    simulate(only: [], () => {
      expect tasks.map_index(2, i => racers[i].send().status()).sorted() == [200, 400]
      expect bo.stock_of("discus").size == 1 and bo.swaps().offers.size == 1
    })
  })
}

// ## Any tank, and any step

type Stocking = enter | log | log_as_platy | stop

// A number picks the entry or the brood.
type Move = remove_entry(u8) | stop | delete(u8) | correct_species(u8) | correct_note(u8)
type Queue = Int where 0 <= it <= 3

test "the page warns just when an offer then closes, and counts the requests that then end" (
  history: [Stocking; 3],
  moves: [Move; 3],
  asking: Queue,
  is_one_handed_over: Bool,
) {
  set_time_limit(5m)
  play(() => {
    (ann, others) = (actor("ann"), [actor("bo"), actor("cy"), actor("di")])
    for number, stocking in history {
      match stocking {
        :enter => ann.enter_stock("guppy", "2025-01-1{number}")
        :log => _ = ann.log("guppy")
        :log_as_platy => ann.correct(ann.log("platy"), "guppy")
        :stop => ann.stop_keeping("guppy")
      }
    }

    if who_keeps(ann, "guppy").is_empty() { _ = ann.log("guppy") }
    id = ann.offer("guppy", 2)
    slips = others[..asking].map(other => other.ask(id))
    if is_one_handed_over and slips is [first, ..] { ann.hand_over(first) }

    tab = ann.client.open_tab("/")
    for move in moves {
      before = (ann.swaps(), ann.stock_of("guppy"), broods_of(ann))
      move.begin(ann, tab)
      asked = question(tab)
      if asked != "" {
        cancel(tab)
        expect (ann.swaps(), ann.stock_of("guppy"), broods_of(ann)) == before
        move.begin(ann, tab)
        go_on(tab)
        expect question(tab) == ""
      }

      if before.0.offers.size > ann.swaps().offers.size {
        ended = others.sum(other => other.swaps().notices.size)
        expect asked.contains(
          "Guppy would close for good, and {ended.with_noun("request", "requests")} would"
        )
      } else {
        expect asked == "" or (move is :delete(_) and not asked.contains("offer"))
      }
    }
  })
}

fn broods_of(member: Actor) -> List<BroodCard> { member.client.send(Server.brood_cards.mine()) }

// Presses the button for this move, if there is one.
fn Move.begin(self, ann: Actor, tab: BrowserTab) {
  (entries, broods) = (ann.stock_of("guppy"), broods_of(ann).filter(it => it.listed.id == "guppy"))
  match self {
    :remove_entry(pick) if not entries.is_empty() => {
      tab.visit("/species/guppy")
      tab.click(
        "Remove the stock from outside the club, Jan {entries[pick % entries.size].day.day}, 2025"
      )
    }
    :stop if who_keeps(ann, "guppy") == ["ann"] => {
      tab.visit("/species/guppy")
      tab.click("I no longer keep it")
    }
    :delete(pick) if not broods.is_empty() => {
      tab.visit("/broods/{broods[pick % broods.size].id}")
      tab.click("Delete")
    }
    :correct_species(pick) | :correct_note(pick) if not broods.is_empty() => {
      tab.visit("/nursery/{broods[pick % broods.size].id}/correct")
      tab.type(css("[role=combobox]"), if self is :correct_species(_) { "Platy" } else { "Guppy" })
      tab.type("Notes", "Note {pick}")
      tab.click("Save")
    }
    else => {}
  }
}
