import calls { Edit }
import tasks
import test_tabs { css }
import server/scenarios { anonymous, becomes_true, wait }
import ./cast { actor, lanes, signed_in }
import ./lines
import ./main { play }
import ./nursery { SpawningForm }
import ./people
import ./roles

with scenarios

test "a member vouches for a brood, and its breeder sees it score" with test_tabs {
  play(() => {
    (ann, bo, cy) = (actor("ann"), actor("bo"), actor("cy"))
    anns = ann.client.open_tab("/broods/{ann.raise("ram", from: bo.id)}")
    _ = ann.log("guppy")
    tab = cy.client.open_tab("/vouch")
    expect tab.texts(css(".brood p")) == ["ann has 12 fry, 60 days old"]
    expect tab.texts(css("nav a:has(.tally)")) == ["Vouch 1"]
    expect becomes_true(15s, () => anns.texts(css("nav a:has(.tally)")) == ["My broods 1"])

    tab.click("Vouch for Blue ram, bred by ann")
    tab.click("I've seen them")
    expect tab.is_visible("No brood needs your word just now.") and tab.count(css(".tally")) == 0
    expect becomes_true(15s, () => anns.is_visible("Vouched for by cy"))
    expect anns.is_visible("30 points to ann, and a bonus of 15 to bo")
  })
}

test "neither the breeder nor the supplier can vouch, even if they're a keeper" with test_tabs {
  play(() => {
    role = each(roles.Role.all)
    (ann, bo) = (actor("ann", role), actor("bo", role))
    id = ann.raise("guppy", from: bo.id)
    expect ann.vouch(id) fails e and e.message == "You can't vouch for your own brood."
    expect bo.vouch(id) fails e and e.message.contains("You supplied the parents")
    expect anonymous().send(Server.awards.vouch(ann.sees(id))) fails e and e.kind is :signed_out
    expect ann.client.open_tab("/vouch").texts(css(".brood .badge, .brood button"))
      == ["Your own brood"]
    expect bo.client.open_tab("/vouch").texts(css(".brood .badge, .brood button"))
      == ["This would earn you a bonus"]
  })
}

test "nobody can vouch for fry that are too young, uncounted or lost" {
  play(() => {
    (ann, cy) = (actor("ann"), actor("cy"))
    expect cy.vouch(ann.log("guppy", days_old: 59)) fails e and e.message.contains("too young")
    expect cy.vouch(ann.log("guppy")) fails e and e.message.contains("hasn't counted")
    id = ann.raise("guppy")
    ann.mark_lost(id)
    expect cy.vouch(id) fails e and e.message.contains("lost")
  })
}

test "a breeder can't change a confirmed brood, or score its species again" with test_tabs {
  play(() => {
    (ann, cy) = (actor("ann"), actor("cy"))
    (first, second) = (ann.raise("guppy"), ann.raise("guppy"))
    cy.vouch(first)
    expect ann.card(first).allowed.is_empty() and ann.card(second).status is :repeat
    expect ann.client.send(Server.nursery.delete(ann.sees(first))) fails e and e.kind is :forbidden
    expect cy.vouch(second) fails e and e.message.contains("already scored this species")
    expect cy.client.send(Server.brood_cards.waiting()).is_empty()
    expect ann.client.open_tab("/nursery/new?species=guppy")
      .has_text(css(".prospects"), "just for the record")
    expect cy.client.open_tab("/nursery/new?species=guppy").is_visible("10 points for you")
  })
}

test "four people vouch at once for two broods of one species, and it scores once" {
  play(() => {
    ann = actor("ann")
    vouchers = ["bo", "cy", "di", "ed"].map(name => actor(name))
    broods = [ann.sees(ann.raise("guppy")), ann.sees(ann.raise("guppy"))]
    simulate(only: [], () => {
      replies =
        tasks.map_index(4, i => vouchers[i].client.post_call(Server.awards.vouch(broods[i % 2])))
      expect replies.map(reply => reply.status()).sorted() == [200, 403, 403, 403]
      expect ann.client.send(Server.brood_cards.mine()).count(card => card.status is :confirmed)
        == 1
    })
  })
}

test "the slower of two vouchers is told that someone got there first" with test_tabs {
  play(() => {
    (ann, bo, cy) = (actor("ann"), actor("bo"), actor("cy"))
    id = ann.raise("guppy")
    tab = cy.client.open_tab("/vouch")
    tab.click("Vouch for Guppy, bred by ann")
    tab.set_network(:late_request(2s))
    tab.click("I've seen them")
    bo.vouch(id)
    expect becomes_true(10s, () => tab.is_visible("Someone has already vouched for this brood."))
  })
}

test "a vouch is refused if the brood has been corrected since it was seen" {
  play(() => {
    (ann, cy) = (actor("ann"), actor("cy"))
    id = ann.raise("guppy")
    (seen, was) = (cy.sees(id), ann.client.send(Server.nursery.entry_to_correct(id)))
    _ = ann.client.send(Server.nursery.correct(id, Edit.of(was, SpawningForm {
      ..was,
      species_id: "discus",
    })))

    expect cy.client.send(Server.awards.vouch(seen)) fails e and e.code == "changed_elsewhere"
  })
}

test "a voucher is stopped if the count changes while they're being asked" with test_tabs {
  play(() => {
    (ann, cy) = (actor("ann"), actor("cy"))
    id = ann.raise("guppy")
    tab = cy.client.open_tab("/broods/{id}")
    tab.click("Vouch for Guppy, bred by ann")
    ann.client.send(Server.nursery.count(ann.sees(id), 900))
    wait(15s)
    tab.click("I've seen them")
    expect tab.has_text(css("body"), "has changed since") and ann.card(id).status is :waiting
  })
}

test "a vouch that's sent again after a crash or a disk failure is saved once" {
  play(() => {
    (ann, cy) = (actor("ann"), actor("cy"))
    id = ann.raise("guppy")
    (same_call, vouching) =
      (cy.client.with_header("idempotency-key", "k"), Server.awards.vouch(cy.sees(id)))
    _ = simulate(() => same_call.post_call(vouching))
    same_call.send(vouching)
    expect ann.card(id).vouch?.points == 10
  })
}

// ## Members who have left

test "nobody can vouch for a brood until its disabled breeder is enabled" with test_tabs {
  play(() => {
    (ann, bo, cy) = (actor("ann"), actor("bo"), actor("cy"))
    id = cy.raise("discus", from: bo.id, days_old: 70)
    tab = ann.client.open_tab("/vouch")
    tab.click("Vouch for Discus, bred by cy")
    tab.set_network(:late_request(2s))
    tab.click("I've seen them")
    cy.leave()
    wait(3s)
    expect ann.total_of(cy.id) == 0 and ann.total_of(bo.id) == 0
    expect tab.is_visible("The breeder has left the club, so nobody can vouch for this brood.")
    expect tab.count(css(".brood")) == 0 and tab.count(css(".tally")) == 0
    tab.click("Records")
    expect tab.texts(css("tbody tr")) == ["Discus cy bo Dec 21, 2026 Breeder has left"]

    cy.rejoin()
    tab.visit("/vouch")
    expect tab.texts(css("nav a:has(.tally)")) == ["Vouch 1"]
    tab.click("Vouch for Discus, bred by cy")
    tab.click("I've seen them")
    expect ann.total_of(cy.id) == 50 and ann.total_of(bo.id) == 25
  })
}

test "a vouch that races its breeder's leaving either scores or is refused" {
  play(() => {
    (ann, cy) = (actor("ann"), actor("cy"))
    id = cy.raise("discus")
    racers = [
      ann.client.new_call(Server.awards.vouch(ann.sees(id))),
      signed_in("keeper").new_call(Server.people.set_disabled(cy.id, true)),
    ]
    simulate(only: [], () => {
      replies = tasks.map_index(2, i => racers[i].send().status())
      outcome = "{replies[0]}, {ann.card(id).status.label}, {ann.total_of(cy.id)}"
      expect replies[1] == 200 and outcome is "200, Confirmed, 50" | "403, Breeder has left, 0"
    })
  })
}

test "a disabled supplier earns the bonus, and a confirmed brood outlasts its breeder" {
  play(() => {
    (ann, bo, cy) = (actor("ann"), actor("bo"), actor("cy"))
    id = cy.raise("discus", from: bo.id, days_old: 70)
    bo.leave()
    ann.vouch(id)
    expect ann.total_of(cy.id) == 50 and ann.total_of(bo.id) == 25
    cy.leave()
    expect ann.card(id).status.label == "Confirmed"
    expect ann.total_of(cy.id) == 50 and ann.total_of(bo.id) == 25
  })
}

test "a leaver's broods stay on record, and come back just as they were" {
  play(() => {
    (bo, cy, kim) = (actor("bo"), actor("cy"), actor("kim", :keeper))
    unfinished = [cy.log("platy", days_old: 3), cy.log("betta"), cy.raise("discus", from: bo.id)]
    (scored, _, struck, lost) =
      (cy.raise("guppy"), cy.raise("guppy"), cy.raise("ram"), cy.log("ram"))
    kim.vouch(scored)
    kim.vouch(struck)
    kim.strike(struck)
    cy.mark_lost(lost)
    records = kim.client.send(Server.brood_cards.all())

    cy.leave()
    left = "Breeder has left"
    expect kim.client.send(Server.brood_cards.all()).map(it => Text(it.status.label)).join(", ")
      == "{left}, {left}, {left}, Confirmed, Repeat, Struck out, Lost"
    expect kim.client.send(Server.lines.one("discus")).tanks.map(it => Text(it.member.name))
      == ["bo", "cy"]
    expect bo.client.send(Server.brood_cards.waiting()).is_empty()
    for id in unfinished {
      expect kim.card(id).allowed.is_empty()
      expect bo.vouch(id) fails e and e.message.contains("breeder has left")
      expect kim.client.send(Server.nursery.delete(kim.sees(id))) fails e and e.kind is :forbidden
    }

    cy.rejoin()
    expect kim.client.send(Server.brood_cards.all()) == records
  })
}

// ## Strikes

test "a strike takes one brood's points and bonus, and spares its descendants'" with test_tabs {
  play(() => {
    (ann, bo, cy, kim) = (actor("ann"), actor("bo"), actor("cy"), actor("kim", :keeper))
    rams = ann.raise("ram", from: bo.id)
    for id in [copy rams, ann.raise("guppy", from: bo.id), cy.raise("ram", from: ann.id)] {
      kim.vouch(id)
    }

    tab = kim.client.open_tab("/broods/{rams}")
    tab.click("Strike out")
    expect tab.has_text(css("dialog"), "It gave 30 points to ann, and a bonus of 15 to bo.")
    tab.type("Reason, which every member can read", "They're hybrids.")
    tab.click("Strike it out")
    expect tab.is_visible("Struck out by kim") and tab.is_visible("They're hybrids.")
    tab.click("Standings")
    expect lanes(tab) == [
      "1 | cy | 30 | 30 bred | 0 bonus",
      "2 | ann | 25 | 10 bred | 15 bonus",
      "3 | bo | 5 | 0 bred | 5 bonus",
    ]
    expect tab.count(css(".lane .fish")) == 2
  })
}

test "only the keeper can strike, only a confirmed brood, and only once" with test_tabs {
  play(() => {
    (ann, bo, kim) = (actor("ann"), actor("bo"), actor("kim", :keeper))
    id = ann.raise("guppy")
    expect kim.strike(id) fails e and e.message == "Only a confirmed brood can be struck out."
    bo.vouch(id)
    for member in [ann, copy bo] {
      expect not member.client.open_tab("/broods/{id}").is_visible("Strike out")
      expect member.strike(id) fails e and e.message == "Only the keeper can strike out a brood."
    }

    kim.strike(id)
    expect kim.strike(id) fails e and e.message == "This brood has already been struck out."
    expect bo.vouch(id) fails e and e.message == "The keeper has struck this brood out."
  })
}

test "after a strike another brood can score, and the record book shows both" with test_tabs {
  play(() => {
    (ann, bo, kim) = (actor("ann"), actor("bo"), actor("kim", :keeper))
    (first, second, _) =
      (ann.raise("ram"), ann.raise("ram", from: bo.id), bo.log("guppy", days_old: 3))
    bo.vouch(first)
    kim.strike(first)
    kim.vouch(second)
    expect ann.client.open_tab("/broods").texts(css("tbody tr")) == [
      "Guppy bo Feb 26, 2027 Growing",
      "Blue ram ann Dec 31, 2026 Struck out bo",
      "Blue ram ann bo Dec 31, 2026 Confirmed kim 30",
    ]
  })
}

test "a keeper who has been demoted or disabled can no longer strike" {
  play(() => {
    (ann, kim, keeper) = (actor("ann"), actor("kim", :keeper), signed_in("keeper"))
    id = ann.raise("guppy")
    kim.vouch(id)
    striking = Server.awards.strike(kim.sees(id), "They're hybrids.")
    keeper.send(Server.people.set_role(kim.id, :member))
    expect kim.client.send(striking) fails e and e.kind is :forbidden
    keeper.send(Server.people.set_role(kim.id, :keeper))
    kim.leave()
    expect kim.client.send(striking) fails e and e.kind is :signed_out
  })
}
