// A member is asked before a step of their own closes their offer.
import test_tabs { BrowserTab, css }
import server/scenarios
import ./cast { Actor, actor }
import ./lines
import ./main { play }
import ./swap { askers, club, notices }

with scenarios, test_tabs

// All that the dialog says, or "" if none is open.
fn question(tab: BrowserTab) -> Text { tab.texts(css("dialog[open]")).join("") }

fn cancel(tab: BrowserTab) { tab.click(css("dialog button", text: "Cancel")) }
fn go_on(tab: BrowserTab) { tab.click(css("dialog button.danger")) }

const remove_bos = "Remove the stock from outside the club, Jan 10, 2025"

test "removing a last entry asks first, and entering the right one first keeps the offer" {
  play(() => {
    (ann, bo, cy, _) = club()
    id = bo.offer("discus", 1)
    _ = (ann.ask(id), cy.ask(id))
    tab = bo.client.open_tab("/species/discus")
    tab.click(remove_bos)
    expect question(tab)
      .contains("Your offer of Discus would close for good, and 2 requests would end.")
    expect question(tab).contains("Entering the right stock first keeps the offer.")
    cancel(tab)
    expect bo.stock_of("discus").size == 1 and askers(bo) == "ann Reserved, cy No. 1 in the queue"

    bo.enter_stock("discus", "2025-02-10")
    tab.reload()
    tab.click(remove_bos)
    expect question(tab) == ""
    expect tab.texts(css(".arrival small")) == ["From outside the club, Feb 10, 2025"]
    expect askers(bo) == "ann Reserved, cy No. 1 in the queue"
  })
}

test "saying that you've stopped asks first, and a hand-over isn't counted or ended" {
  play(() => {
    (ann, bo, cy, di) = club()
    id = bo.offer("discus", 1)
    (slip, _, _) = (ann.ask(id), cy.ask(id), di.ask(id))
    bo.hand_over(slip)
    tab = bo.client.open_tab("/species/discus")
    tab.click("I no longer keep it")
    expect question(tab)
      .contains("Your offer of Discus would close for good, and 2 requests would end.")
    go_on(tab)
    expect bo.swaps().offers.is_empty()
    for asker in [cy, di] {
      expect notices(asker).ends_with("The offer closed when bo stopped keeping the species.")
    }

    tab.click("I still keep it")
    tab.click("I no longer keep it")
    expect question(tab) == "" and tab.is_visible("You used to keep this species.")
    ann.client.open_tab("/swap").click("Got them: Discus from bo")
    expect lines.who_keeps(bo, "discus") == ["ann"]
  })
}

test "deleting a last brood or correcting its species asks first, but correcting its note doesn't" {
  play(() => {
    (ann, _, cy, _) = club()
    id = ann.log("guppy")
    _ = cy.ask(ann.offer("guppy", 1))
    warning = "Your offer of Guppy would close for good, and 1 request would end."
    tab = ann.client.open_tab("/broods/{id}")
    tab.click("Delete")
    expect question(tab).contains("Delete this brood?") and question(tab).contains(warning)
    cancel(tab)
    expect question(tab) == ""

    tab.click("Correct")
    tab.type(css("[role=combobox]"), "Platy")
    tab.click("Save")
    expect question(tab).contains(warning)
    cancel(tab)
    expect ann.card(id).listed.id == "guppy" and askers(cy) == "cy Reserved"

    tab.type(css("[role=combobox]"), "Guppy")
    tab.type("Notes", "Java moss")
    tab.click("Save")
    expect question(tab) == "" and tab.is_visible("Java moss") and askers(cy) == "cy Reserved"
  })
}
