import test_tabs { BrowserTab, css }
import server/scenarios { wait }
import ./brood_cards
import ./cast { Actor, actor, signed_in }
import ./main { play }

with scenarios

test "a member logs a spawning, and watches it come of age" with test_tabs {
  play(() => {
    (ann, _) = (actor("ann"), actor("bo"))
    tab = ann.client.open_tab("/nursery")
    expect tab.has_text(css(".empty"), "Nothing has hatched yet")
    tab.click("Log a spawning")
    tab.type(css("[role=combobox]"), "pulcher")
    tab.click("Kribensis")
    tab.type("Day the fry hatched or were born", "2027-01-01")
    tab.type("Whose stock were the parents?", "bo")
    expect tab.texts(css(".prospects p"))
      == ["20 points for you", "and a bonus of 10 for bo", "Old enough to count on Mar 2, 2027"]
    tab.click("Log it")
    expect tab.texts(css(".brood small"))
      == ["Hatched Jan 1, 2027", "From bo's stock", "Day 59 of 60 · count on Mar 2, 2027"]
    expect tab.texts(css(".shelves h2")) == ["Growing on"]
    expect tab.attribute(css("progress"), "value") == "59"

    tab.close()
    wait(15h)
    expect ann.client.open_tab("/nursery").texts(css(".shelves h2")) == ["Old enough to count"]
  })
}

test "a mistaken date is explained, and what was typed stays" with test_tabs {
  play(() => {
    tab = actor("ann").client.open_tab("/nursery/new?species=guppy")
    tab.type("Notes", "Rainwater did it")
    tab.type("Day the fry hatched or were born", "2027-03-02")
    tab.click("Log it")
    expect tab.has_text(css("form"), "That day hasn't come yet.")
    tab.type("Day the fry hatched or were born", "2026-02-28")
    tab.click("Log it")
    expect tab.has_text(css("form"), "within a year") and tab.value("Notes") == "Rainwater did it"
    tab.type("Day the fry hatched or were born", "2026-03-01")
    tab.click("Log it")
    expect tab.texts(css(".brood small")) == ["Hatched Mar 1, 2026", "From own or shop stock"]
  })
}

test "a brood needs a listed species, and a supplier who is another member" {
  play(() => {
    ann = actor("ann")
    expect ann.log("shark") fails e and e.message == "Choose a species from the list."
    expect ann.log("guppy", from: ann.id) fails e and e.message.contains("your own supplier")
    expect ann.log("guppy", from: "nobody") fails e
      and e.message == "Choose a supplier from the list."
  })
}

test "a big fish room's year of broods can be logged in a day, but a flood can't" {
  set_time_limit(5m)
  play(() => {
    (ann, bo) = (actor("ann"), actor("bo"))
    for days_old in 0..200 { _ = ann.log("guppy", days_old: days_old) }
    expect ann.log("platy") fails e and e.message.contains("200 broods today")

    _ = bo.log("platy")
    wait(15h)
    _ = ann.log("platy")
  })
}

test "a spawning is logged once, whatever the network does" with test_tabs {
  play(() => {
    ann = actor("ann")
    tab = ann.client.open_tab("/nursery/new?species=guppy")
    tab.set_network(each(:lost_request(1), :lost_reply(1), :repeat(5s)))
    tab.click("Log it")
    wait(45s)
    expect ann.client.send(Server.brood_cards.mine()).size == 1
  })
}

test "fry can be counted at 60 days, and not at 59" with test_tabs {
  play(() => {
    ann = actor("ann")
    (young, _) = (ann.log("platy", days_old: 59), ann.log("guppy", days_old: 60))
    expect ann.client.send(Server.nursery.count(ann.sees(young), 5)) fails e
      and e.message == "These fry are too young. They have to reach 60 days."

    tab = ann.client.open_tab("/nursery")
    tab.type("Fry alive", "0")
    tab.click("Save count")
    expect tab.is_visible("Enter a number of fry from 1 to 99,999.")
    tab.type("Fry alive", "14")
    tab.click("Save count")
    expect tab.texts(css(".shelves h2")) == ["Growing on", "Waiting for a vouch"]
    tab.click("Guppy")
    expect tab.texts(css(".story p"))
      == ["Hatched from own or shop stock", "Logged by ann", "14 fry counted"]
  })
}

test "a correction keeps the count, unless it moves the hatch date" with test_tabs {
  play(() => {
    (ann, _) = (actor("ann"), actor("bo"))
    tab = ann.client.open_tab("/broods/{ann.raise("guppy")}")
    tab.click("Correct")
    tab.type("Whose stock were the parents?", "bo")
    tab.click("Save")
    expect tab.is_visible("Hatched from bo's stock") and tab.is_visible("12 fry counted")

    tab.click("Correct")
    tab.type("Day the fry hatched or were born", "2027-02-01")
    tab.click("Save")
    expect tab.is_visible("Day 28 of 60 · count on Apr 2, 2027")
      and not tab.is_visible("12 fry counted")
  })
}

test "a lost brood can't be counted, but can be deleted" with test_tabs {
  play(() => {
    ann = actor("ann")
    id = ann.log("guppy")
    tab = ann.client.open_tab("/broods/{id}")
    tab.click("The fry didn't make it")
    tab.click("Mark as lost")
    expect tab.is_visible("Lost") and not tab.is_visible("Save count")
    expect ann.client.send(Server.nursery.count(ann.sees(id), 5)) fails e
      and e.message == "This brood has been marked as lost."
    tab.click("Delete")
    tab.click("Delete it")
    expect tab.has_text(css(".empty"), "Nothing has hatched yet")
  })
}

test "nobody else can change a brood, not even a keeper" {
  play(() => {
    (ann, bo) = (actor("ann"), actor("bo", each(:member, :keeper)))
    id = ann.log("guppy")
    (seen, was) = (bo.sees(id), ann.client.send(Server.nursery.entry_to_correct(id)))
    expect bo.card(id).allowed.is_empty()
    expect bo.client.send(Server.nursery.correct(id, Edit.of(was, was))) fails e
      and e.kind is :forbidden
    for call in [
      Server.nursery.count(seen, 5),
      Server.nursery.mark_lost(seen),
      Server.nursery.delete(seen),
    ] {
      expect bo.client.send(call) fails e and e.message == "Only its breeder can change a brood."
    }
  })
}

test "every one of a member's broods is on a shelf, and nobody else's is" with test_tabs {
  play(() => {
    (ann, kim) = (actor("ann"), actor("kim", :keeper))
    (struck, lost, _) = (ann.raise("ram"), ann.log("betta"), kim.log("platy"))
    kim.vouch(ann.raise("guppy"))
    kim.vouch(struck)
    kim.strike(struck)
    ann.mark_lost(lost)
    _ = ann.log("guppy", days_old: 1)
    expect ann.client.open_tab("/nursery")
        .texts(css(".shelves h2, .brood strong, .brood .badge"))
        .join(", ")
      == "Scored, Guppy, Confirmed, For the record, Blue ram, Struck out, Betta, Lost, Guppy, Repeat"
  })
}

// ## Crediting the giver

const hatch_field = "Day the fry hatched or were born"
const supplier_field = "Whose stock were the parents?"
const my_own = "My own, or from outside the club"

// The supplier that the form shows, and what it says that it went by.
fn suggested(tab: BrowserTab) -> (Text, Text) {
  option = css("option[value='{tab.value(supplier_field)}']")
  (tab.texts(option).join(""), Text(tab.texts(css("#guess")).join("").cut('.').0))
}

fn with_three_entries() -> Actor {
  (ann, bo, cy, _) = (actor("ann"), actor("bo"), actor("cy"), actor("di"))
  ann.enter_stock("discus", "2026-12-01", from: cy.id)
  ann.enter_stock("discus", "2027-02-01")
  ann.enter_stock("discus", "2026-06-01", from: bo.id)
  ann
}

fn suppliers_of(breeder: Actor) -> List<Text> {
  breeder.client.send(Server.brood_cards.mine()).map(card => card.supplier?.name else "")
}

test "the supplier follows the hatch date until the breeder picks one" with test_tabs {
  play(() => {
    ann = with_three_entries()
    tab = ann.client.open_tab("/nursery/new?species=discus")
    for (day, supplier, why) in [
      ("2026-05-31", my_own, "You've entered no stock of this species by that day"),
      ("2026-11-30", "bo", "Going by your stock from bo, Jun 1, 2026"),
      ("2026-12-01", "cy", "Going by your stock from cy, Dec 1, 2026"),
      ("2027-02-15", my_own, "Going by your stock from outside the club, Feb 1, 2027"),
    ] {
      tab.type(hatch_field, day)
      expect suggested(tab) == (supplier, why)
    }

    tab.type(supplier_field, "di")
    tab.type(hatch_field, "2026-11-30")
    expect suggested(tab) == ("di", "")
    tab.click("Log it")
    expect suppliers_of(ann) == ["di"]

    tab.visit("/nursery/new?species=discus")
    tab.type(hatch_field, "2026-11-30")
    expect tab.has_text(css(".prospects"), "a bonus of 25 for bo")
    tab.type(supplier_field, my_own)
    tab.click("Log it")
    expect suppliers_of(ann) == ["di", ""]
    tab.visit("/nursery/{ann.client.send(Server.brood_cards.mine())[1].id}/correct")
    expect suggested(tab) == (my_own, "")
    tab.type(hatch_field, "2026-12-01")
    tab.click("Save")
    expect suppliers_of(ann) == ["di", ""]
  })
}

test "picking the supplier who's already showing is a pick too, even across a reload"
    with test_tabs {
  play(() => {
    ann = with_three_entries()
    tab = ann.client.open_tab("/nursery/new?species=discus")
    (day, shown, saved) = each(("2027-02-15", my_own, ""), ("2026-12-01", "cy", "cy"))
    tab.type(hatch_field, day)
    tab.type(supplier_field, shown)
    tab.type(hatch_field, "2026-11-30")
    if each(false, true) { tab.reload() }
    expect suggested(tab) == (shown, "") and tab.value(hatch_field) == "2026-11-30"
    tab.click("Log it")
    expect suppliers_of(ann) == [saved]
  })
}

test "the supplier follows the species, and a tie goes to the entry made last" with test_tabs {
  play(() => {
    (ann, bo, cy) = (actor("ann"), actor("bo"), actor("cy"))
    for giver in [bo, cy] { ann.enter_stock("guppy", "2026-06-01", from: giver.id) }
    for giver in [cy, bo] { ann.enter_stock("platy", "2026-06-01", from: giver.id) }
    bo.enter_stock("betta", "2026-06-01", from: cy.id)
    tab = ann.client.open_tab("/nursery/new")
    expect suggested(tab) == (my_own, "")
    for (species, supplier) in [("Guppy", "cy"), ("Betta", my_own), ("Platy", "bo")] {
      tab.type(css("[role=combobox]"), species)
      tab.click(species)
      expect suggested(tab).0 == supplier
    }

    tab.click("Log it")
    expect suppliers_of(ann) == ["bo"]
  })
}

test "the giver of swapped fish earns the bonus when they breed, and can't vouch" with test_tabs {
  play(() => {
    var ann = actor("ann"), bo = actor("bo"), cy = actor("cy")
    bo.enter_stock("discus", "2025-01-10")
    slip = ann.ask(bo.offer("discus", 1))
    bo.hand_over(slip)
    ann.confirm(slip)
    scenarios.kill()
    wait(24h * 184)
    scenarios.start([])
    (ann.client, bo.client, cy.client) = (signed_in("ann"), signed_in("bo"), signed_in("cy"))

    tab = ann.client.open_tab("/nursery/new?species=discus")
    expect tab.value(hatch_field) == "2027-09-01"
    tab.type(hatch_field, "2027-06-01")
    tab.click("Log it")
    tab.type("Fry alive", "30")
    tab.click("Save count")
    id = copy ann.client.send(Server.brood_cards.mine())[0].id
    expect bo.vouch(id) fails e and e.message.contains("You supplied the parents")
    cy.vouch(id)
    expect cy.total_of(ann.id) == 50 and cy.total_of(bo.id) == 25
  })
}
