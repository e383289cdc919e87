// A keeper adds the supplier whom a confirmed brood's breeder forgot.
import calls { Edit }
import tasks
import test_tabs { BrowserTab, css }
import server/scenarios { anonymous, becomes_true, kill, start, wait }
import ./awards
import ./brood_cards
import ./cast { Actor, actor, date, first_keeper, id_of, lanes, map_of, who_keeps }
import ./catalog
import ./lines
import ./main { play }
import ./people
import ./practice
import ./species { Species }
import ./standings

with scenarios

data Club { keeper: Actor, ann: Actor, bo: Actor, cy: Actor, di: Actor, discus: Text }

// Bo has discus. Ann has logged hers as her own, and Cy has just vouched for them.
fn Club.new() -> Club {
  (ann, bo, cy, di) = (actor("ann"), actor("bo"), actor("cy"), actor("di"))
  bo.enter_stock("discus", "2025-01-10")
  discus = ann.raise("discus", days_old: 90)
  cy.vouch(discus)
  Club { keeper: first_keeper(), ann, bo, cy, di, discus }
}

// Everyone who has points in the standings for a year, or for all time.
fn scores(asker: Actor, year: Int? = none) -> Text {
  listed = asker.client.send(Server.standings.board(year)).standings
  listed.filter(it => it.total != 0).map(it => "{it.member.name} {it.total}").join(", ")
}

// Makes discus Easy, and skips to 2028-01-10. Everyone's session has expired by then.
fn Club.regrade_and_wait(self) {
  was = @keeper.client.send(Server.lines.one("discus")).listed.species
  easy = Species { ..was, grade: :easy }
  _ = @keeper.client.send(Server.catalog.update("discus", Edit.of(was, easy)))
  kill()
  wait(24h * 315)
  start([])
}

test "the bonus is what the species carried at the vouch, and counts in the vouch's year" {
  play(() => {
    club = Club()
    club.regrade_and_wait()
    (keeper, discus) = (first_keeper(), club.discus)
    keeper.add_supplier(discus, club.bo.id)
    expect keeper.card(discus).supplier_added?.day == date("2028-01-10")
    expect scores(keeper) == "ann 50, bo 25" and scores(keeper, 2027) == "ann 50, bo 25"
    expect scores(keeper, 2028) == ""
  })
}

test "only a keeper adds a supplier, who is a member but not the breeder, and only once" {
  play(() => {
    Club { keeper, ann, bo, di, discus, .. } = Club()
    before = keeper.card(discus)
    for member in [ann, bo] {
      expect member.add_supplier(discus, bo.id) fails e
        and e.message == "Only the keeper can add a supplier."
    }

    expect anonymous().send(Server.awards.add_supplier(ann.sees(discus), bo.id)) fails e
      and e.kind is :signed_out
    expect keeper.add_supplier(discus, ann.id) fails e
      and e.message == "A breeder can't be their own supplier."
    for nobody in [none, some(Text("nobody"))] {
      expect keeper.add_supplier(discus, nobody) fails e
        and e.message == "Choose a supplier from the list."
    }

    expect keeper.card(discus) == before and scores(keeper) == "ann 50"

    keeper.add_supplier(discus, bo.id)
    expect keeper.add_supplier(discus, di.id) fails e
      and e.message == "This brood already names a supplier."
    expect scores(keeper) == "ann 50, bo 25"
  })
}

test "the voucher can't be added, since their own vouch would then earn them points" {
  play(() => {
    Club { keeper, ann, cy, discus, .. } = Club()
    guppies = ann.raise("guppy")
    keeper.vouch(guppies)
    for (id, voucher) in [(discus, cy), (guppies, keeper)] {
      expect keeper.add_supplier(id, voucher.id) fails e
        and e.message == "They vouched for this brood, so they can't earn a bonus from it."
    }

    expect scores(keeper) == "ann 60"
  })
}

test "a keeper may add themselves, or the supplier of their own brood" {
  play(() => {
    Club { keeper, bo, cy, discus, .. } = Club()
    guppies = keeper.raise("guppy")
    cy.vouch(guppies)
    keeper.add_supplier(discus, keeper.id)
    keeper.add_supplier(guppies, bo.id)
    expect scores(keeper) == "ann 50, Awards Keeper 35, bo 5"
  })
}

test "no supplier is added to an unconfirmed or a struck brood" {
  play(() => {
    Club { keeper, bo, di, discus, .. } = Club()
    expect keeper.add_supplier(di.raise("guppy"), bo.id) fails e
      and e.message == "A supplier can only be added to a confirmed brood."
    keeper.strike(discus)
    expect keeper.add_supplier(discus, bo.id) fails e
      and e.message == "This brood has been struck out."
    expect scores(keeper) == ""
  })
}

test "two keepers add a supplier at once, and just one is saved" {
  play(() => {
    Club { keeper, bo, di, discus, .. } = Club()
    seen = keeper.sees(discus)
    racers = [
      keeper.client.new_call(Server.awards.add_supplier(seen, bo.id)),
      actor("kim", :keeper).client.new_call(Server.awards.add_supplier(seen, di.id)),
    ]
    simulate(only: [], () => {
      replies = tasks.map_index(2, i => racers[i].send().status())
      added_by = keeper.card(discus).supplier_added?.keeper.name else "nobody"
      expect "{replies[0]} {replies[1]}: {scores(keeper)}, by {added_by}" is "200 403: ann 50, bo 25, by Awards Keeper"
        | "403 200: ann 50, di 25, by kim"
    })
  })
}

// A keeper is told what a strike takes back, so it mustn't take a bonus that they weren't shown.
test "of a strike and a supplier that race, the slower is refused" {
  play(() => {
    Club { keeper, bo, discus, .. } = Club()
    seen = keeper.sees(discus)
    racers = [
      keeper.client.new_call(Server.awards.add_supplier(seen, bo.id)),
      actor("kim", :keeper).client.new_call(Server.awards.strike(seen, "They're hybrids.")),
    ]
    simulate(only: [], () => {
      replies = tasks.map_index(2, i => racers[i].send().status())
      expect "{replies[0]} {replies[1]}: {scores(keeper)}" is "200 400: ann 50, bo 25" | "403 200: "
    })
  })
}

test "a supplier that's sent again after a crash or a disk failure is saved once" {
  play(() => {
    Club { keeper, bo, discus, .. } = Club()
    same_call = keeper.client.with_header("idempotency-key", "k")
    adding = Server.awards.add_supplier(keeper.sees(discus), bo.id)
    _ = simulate(() => same_call.post_call(adding))
    same_call.send(adding)
    expect scores(keeper) == "ann 50, bo 25"
  })
}

test "a supplier is added though they and the breeder are disabled" {
  play(() => {
    Club { keeper, ann, bo, discus, .. } = Club()
    ann.leave()
    bo.leave()
    keeper.add_supplier(discus, bo.id)
    expect scores(keeper) == "ann 50, bo 25" and who_keeps(keeper, "discus").is_empty()
  })
}

test "a keeper who has been demoted or disabled can no longer add a supplier" {
  play(() => {
    Club { keeper, bo, discus, .. } = Club()
    kim = actor("kim", :keeper)
    adding = Server.awards.add_supplier(kim.sees(discus), bo.id)
    keeper.client.send(Server.people.set_role(kim.id, :member))
    expect kim.client.send(adding) fails e and e.kind is :forbidden
    keeper.client.send(Server.people.set_role(kim.id, :keeper))
    kim.leave()
    expect kim.client.send(adding) fails e and e.kind is :signed_out
  })
}

test "adding a supplier leaves stock, offers and who has stopped keeping the fish alone" {
  play(() => {
    Club { keeper, ann, bo, di, discus, .. } = Club()
    _ = di.ask(bo.offer("discus", 2))
    ann.stop_keeping("discus")
    before = [ann, bo, di].map(it => (it.stock_of("discus"), it.swaps()))
    keeper.add_supplier(discus, bo.id)
    expect [ann, bo, di].map(it => (it.stock_of("discus"), it.swaps())) == before
    expect who_keeps(keeper, "discus") == ["bo"]
  })
}

test "an invitee can be added, and their invitation then can't be withdrawn" {
  play(() => {
    Club { keeper, discus, .. } = Club()
    keeper.client.send(Server.people.invite("zoe", "zoe@example.com", :member))
    zoe_id = id_of(keeper.client, "zoe")
    keeper.add_supplier(discus, zoe_id)
    expect scores(keeper) == "ann 50, zoe 25"
    expect keeper.client.send(Server.people.withdraw(zoe_id)) fails e
      and e.message.contains("Disable their account")
  })
}

test "a bonus from a made-up brood goes when the practice season ends" {
  play(() => {
    (keeper, bo) = (first_keeper(), actor("bo"))
    keeper.client.send(Server.practice.start())
    cards = keeper.client.send(Server.brood_cards.all())
    keeper.add_supplier((cards.first_where(it => it.listed.id == "discus") else never).id, bo.id)
    expect keeper.total_of(bo.id) == 25
    keeper.client.send(Server.practice.end())
    expect scores(keeper) == ""
  })
}

// ## The screens

fn Club.open_brood(self, reader: Actor) -> BrowserTab {
  reader.client.open_tab("/broods/{@discus}")
}

fn choose(tab: BrowserTab, name: Str) {
  tab.click("Add the supplier")
  tab.type("Whose stock were the parents?", name)
}

test "a keeper adds Bo, and every screen shows that, even after a restart" with test_tabs {
  play(() => {
    club = Club()
    wait(48h)
    tab = club.open_brood(club.keeper)
    choose(tab, "bo")
    expect tab.texts(css("dialog p")) == [
      "A bonus of 25 for bo, in the standings for 2027. A supplier can't be changed or removed afterward.",
    ]
    tab.click("Save")
    expect tab.count(css("dialog")) == 0 and not tab.is_visible("Add the supplier")
    if each(false, true) {
      kill()
      start([])
      tab.reload()
    }

    expect tab.texts(css(".story li")) == [
      "Hatched from bo's stock Dec 1, 2026",
      "Logged by ann Mar 1, 2027",
      "12 fry counted",
      "Vouched for by cy 50 points to ann, and a bonus of 25 to bo Mar 1, 2027",
      "Awards Keeper added bo as the supplier Mar 3, 2027",
    ]
    tab.click("Standings")
    expect lanes(tab) == ["1 | ann | 50 | 50 bred | 0 bonus", "2 | bo | 25 | 0 bred | 25 bonus"]
    expect tab.texts(css(".figures > div")).last() == "From club stock 1"
    tab.click("Records")
    expect tab.texts(css("tbody tr")) == ["Discus ann bo Dec 1, 2026 Confirmed cy 50"]
    tab.visit("/species/discus")
    expect tab.texts(css(".story li"))
      == ["bo brought it in By Jan 10, 2025", "bo → ann By Dec 1, 2026"]
    expect map_of(club.di, "discus") == ["bo 2025", "bo 2025 > ann 2026"]
  })
}

test "the dialog shows the bonus and the year of the vouch, and not today's" with test_tabs {
  play(() => {
    club = Club()
    club.regrade_and_wait()
    tab = club.open_brood(first_keeper())
    choose(tab, "bo")
    expect tab.has_text(css("dialog"), "A bonus of 25 for bo, in the standings for 2027.")
  })
}

test "the brood becomes a step of its own, and isn't stock or a later brood" with test_tabs {
  play(() => {
    Club { keeper, ann, bo, cy, di, discus } = Club()
    ann.enter_stock("discus", "2026-06-01")
    expect map_of(ann, "discus") == ["bo 2025", "ann 2026"]
    cy.vouch(di.raise("guppy"))

    keeper.add_supplier(discus, bo.id)
    expect map_of(ann, "discus") == ["bo 2025", "bo 2025 > ann 2026", "ann 2026"]
    tab = ann.client.open_tab("/species/discus")
    expect tab.texts(css(".tank .day")) == ["Jan 10, 2025", "Dec 1, 2026", "Jun 1, 2026"]
    expect tab.texts(css(".entry small")) == ["From outside the club, Jun 1, 2026"]
    tab.click("Standings")
    expect tab.texts(css(".latest a")) == ["Guppy", "Discus"]
  })
}

test "only a keeper is offered the button, on a confirmed brood with no supplier" with test_tabs {
  play(() => {
    Club { keeper, ann, bo, cy, di, discus } = Club()
    for member in [ann, bo] {
      expect not member.client.open_tab("/broods/{discus}").is_visible("Add the supplier")
    }

    (supplied, struck) = (di.raise("ram", from: bo.id), di.raise("betta"))
    cy.vouch(supplied)
    cy.vouch(struck)
    keeper.strike(struck)
    for id in [copy discus, supplied, struck, di.raise("guppy")] {
      expect keeper.client.open_tab("/broods/{id}").is_visible("Add the supplier") == (id == discus)
    }
  })
}

test "the dialog lists all but the breeder and the voucher, and needs one chosen" with test_tabs {
  play(() => {
    club = Club()
    club.bo.leave()
    tab = club.open_brood(club.keeper)
    tab.click("Add the supplier")
    expect tab.texts(css("dialog option")) == ["Choose a member", "Awards Keeper", "bo", "di"]
    expect tab.is_visible("It can't be ann, who bred them, or cy, who vouched.")
    tab.click("Save")
    expect tab.has_text(css("dialog"), "Choose a supplier from the list.")

    tab.type("Whose stock were the parents?", "di")
    expect not tab.has_text(css("dialog"), "Choose a supplier from the list.")
    tab.click("Cancel")
    expect tab.count(css("dialog")) == 0 and scores(club.keeper) == "ann 50"
  })
}

test "the slower of two keepers is told that the brood has a supplier" with test_tabs {
  play(() => {
    (club, kim) = (Club(), actor("kim", :keeper))
    tab = club.open_brood(club.keeper)
    choose(tab, "bo")
    tab.set_network(:late_request(2s))
    tab.click("Save")
    kim.add_supplier(club.discus, club.di.id)
    expect becomes_true(10s, () => tab.is_visible("This brood already names a supplier."))
    expect becomes_true(15s, () => tab.is_visible("kim added di as the supplier"))
    expect scores(kim) == "ann 50, di 25"
  })
}

test "a strike takes the added bonus, and the story still says who added it" with test_tabs {
  play(() => {
    club = Club()
    tab = club.open_brood(club.keeper)
    choose(tab, "bo")
    tab.click("Save")
    wait(24h)
    tab.click("Strike out")
    expect tab.has_text(css("dialog"), "It gave 50 points to ann, and a bonus of 25 to bo.")
    tab.type("Reason, which every member can read", "They're hybrids.")
    tab.click("Strike it out")
    expect scores(club.keeper) == ""
    expect tab.texts(css(".story li"))[4..] == [
      "Awards Keeper added bo as the supplier Mar 1, 2027",
      "Struck out by Awards Keeper They're hybrids. Mar 2, 2027",
    ]
  })
}
