import calls { Seen }
import test_tabs { css }
import server/saved_state
import server/scenarios { becomes_true, kill, start, wait }
import ./awards
import ./brood { Spawning, Stage }
import ./brood_cards { Facts }
import ./cast { Actor, actor, blank_board, club, date, lanes, signed_in }
import ./main { play }

with scenarios

test "the standings add up points and bonuses, and equal totals share a place" with test_tabs {
  play(() => {
    (ann, bo, cy, di) = (actor("ann"), actor("bo"), actor("cy"), actor("di"))
    di.vouch(ann.raise("ram", from: bo.id))
    di.vouch(ann.raise("guppy", from: bo.id))
    di.vouch(cy.raise("betta", from: ann.id))
    ann.vouch(di.raise("guppy"))
    _ = di.raise("discus", from: cy.id)
    kill()
    start([])

    tab = ann.client.open_tab("/")
    expect lanes(tab) == [
      "1 | ann | 50 | 40 bred | 10 bonus",
      "2 | bo | 20 | 0 bred | 20 bonus",
      "2 | cy | 20 | 20 bred | 0 bonus",
      "4 | di | 10 | 10 bred | 0 bonus",
    ]
    expect tab.texts(css(".unscored")) == ["Still to score: Awards Keeper"]
    expect tab.texts(css(".figures dd")) == ["4", "3", "48", "3"]
    expect tab.texts(css(".latest .badge")) == ["+10", "+20", "+10", "+30"]
    expect tab.attribute(css(".lane:first-child .bar .bred"), "style")?.contains("80%") == true
    expect tab.attribute(css(".lane:nth-child(2) .bar .shared"), "style")?.contains("40%") == true
    expect tab.count(css(".lane .fish")) == 4 and tab.count(css(".lane:first-child .fish")) == 2
    expect tab.count(css(".lane:first-child [aria-label='Blue ram']")) == 1
  })
}

test "an open board shows a vouch as it's made" with test_tabs {
  play(() => {
    (ann, bo) = (actor("ann"), actor("bo"))
    tab = ann.client.open_tab("/")
    expect tab.has_text(css(".empty"), "Nobody has scored yet")
    bo.vouch(ann.raise("discus"))
    expect becomes_true(15s, () => lanes(tab) == ["1 | ann | 50 | 50 bred | 0 bonus"])
  })
}

test "points belong to the year of the vouch, and a new year frees no species" with test_tabs {
  play(() => {
    var ann = actor("ann"), bo = actor("bo")
    bo.vouch(ann.raise("guppy"))
    rams = ann.raise("ram")
    kill()
    wait(24h * 310)
    start([])
    (ann.client, bo.client) = (signed_in("ann"), signed_in("bo"))
    bo.vouch(rams)
    expect bo.vouch(ann.raise("guppy")) fails e and e.message.contains("already scored")

    tab = ann.client.open_tab("/")
    expect tab.texts(css("[role=tab]")) == ["All time", "2028", "2027"]
    expect tab.texts(css(".total")) == ["40"]
    tab.click("2027")
    expect tab.texts(css(".total")) == ["10"] and tab.count(css(".lane .fish")) == 1
    tab.click("2028")
    expect tab.texts(css(".total")) == ["30"]
  })
}

test "the latest broods are the last five to be vouched for, within a day too" with test_tabs {
  play(() => {
    (ann, bo, kim) = (actor("ann"), actor("bo"), actor("kim", :keeper))
    species = ["guppy", "platy", "endler", "betta", "ram", "discus"]
    broods = species.map(id => ann.raise(id, days_old: 70))
    for id in broods.reversed() { bo.vouch(id) }
    if each(false, true) {
      kill()
      start([])
    }

    expect latest_seen_by(ann) == "Guppy, Platy, Endler's livebearer, Betta, Blue ram"
    kim.strike(broods[1])
    expect latest_seen_by(ann) == "Guppy, Endler's livebearer, Betta, Blue ram, Discus"
  })
}

fn latest_seen_by(reader: Actor) -> Text {
  reader.client.open_tab("/").texts(css(".latest a")).join(", ")
}

test "vouches that were saved without a number keep their order, and come before any new one" {
  var db = blank_board()
  db.broods.put("1", anns("discus", :counted(12)))
  db.broods.put("2", anns("guppy", unnumbered("2027-03-02")))
  db.broods.put("3", anns("platy", unnumbered("2027-03-01")))
  db.broods.put("4", anns("betta", unnumbered("2027-03-02")))

  // The server's clock may have been set back since.
  now = date(each("2027-02-28", "2027-03-02")).start_of_day()
  var tx = saved_state.fake_tx("bo", now)
  awards.vouch(edit db, edit tx, Seen.of(Facts("1", anns("discus", :counted(12)))))
  expect latest(backend.fake_user("ann"), now, db).map(it => it.listed.id)
    == ["discus", "betta", "guppy", "platy"]
}

fn anns(species_id: Str, stage: Stage) -> Brood {
  hatched_on = date("2026-12-01")
  spawning = Spawning { species_id, supplier_id: none, hatched_on }
  Brood { breeder_id: "ann", spawning, logged_on: hatched_on, stage }
}

fn unnumbered(day: Str) -> Stage {
  :confirmed(Award { voucher_id: "bo", day: date(day), fry: 12, points: 10, bonus: 5 })
}

test "someone who has left stays on the board only if they have points" {
  play(() => {
    (ann, bo, keeper) = (actor("ann"), actor("bo"), signed_in("keeper"))
    bo.vouch(ann.raise("guppy"))
    for leaver in [ann, bo] { leaver.leave() }
    listed = keeper.send(Server.standings.board(none)).standings
    expect listed.map(it => Text(it.member.name)) == ["ann", "Awards Keeper"]
  })
}

test "a member's page accounts for each of their points" with test_tabs {
  play(() => {
    (ann, bo, cy) = (actor("ann"), actor("bo"), actor("cy"))
    cy.vouch(ann.raise("guppy"))
    cy.vouch(bo.raise("discus", from: ann.id))
    _ = (ann.log("ram"), bo.raise("ram", from: ann.id))

    tab = cy.client.open_tab("/")
    tab.click("ann")
    expect tab.texts(css(".figures dd")) == ["2", "35", "10", "25"]
    expect tab.texts(css(".earnings li"))
      == ["Guppy Mar 1, 2027 +10", "Discus bo · Mar 1, 2027 +25"]
    expect tab.attribute(css(".shoal a"), "href") == "/species/guppy"
    expect tab.texts(css(".kept li")) == ["Blue ram", "Guppy Only here"]
    tab.click("Your menu")
    tab.click("Your shoal")
    expect tab.texts(css(".figures dd")) == ["–", "0", "0", "0"]
  })
}

test "the standings name six species that are down to one tank, and link to the rest"
    with test_tabs {
  play(() => {
    (ann, _, _, _) = club()
    for id in ["guppy", "platy", "betta", "ram", "swordtail", "angelfish", "kribensis"] {
      ann.enter_stock(id, "2026-01-10")
    }

    named: List<Text> = ["Angelfish", "Betta", "Blue ram", "Discus", "Guppy", "Kribensis"]
    tab = ann.client.open_tab("/")
    expect tab.texts(css(".at-risk a")) == named + ["And 2 more"]
    tab.click("And 2 more")
    expect tab.texts(css(".tile strong")).sorted() == named + ["Platy", "Swordtail"]
  })
}
