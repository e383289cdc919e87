import test_tabs { css }
import server/scenarios
import ./account
import ./brood_cards
import ./cast { Actor, actor, lanes, signed_in }
import ./main { play }
import ./people
import ./tanks

with scenarios

test "the keeper loads the made-up club, and later clears all of it" with test_tabs {
  play(() => {
    (ann, tab) = (actor("ann"), signed_in("keeper").open_tab("/"))
    tab.click("Start a practice season")
    expect lanes(tab) == [
      "1 | Marisol Vega | 150 | 130 bred | 20 bonus",
      "2 | Desmond Okafor | 100 | 90 bred | 10 bonus",
      "2 | Priya Raman | 100 | 80 bred | 20 bonus",
      "4 | Walter Finch | 80 | 50 bred | 30 bonus",
      "5 | Yuki Tanabe | 70 | 70 bred | 0 bonus",
      "6 | Bea Lindqvist | 30 | 30 bred | 0 bonus",
    ]
    expect tab.texts(css(".latest a"))
      == ["Kribensis", "Blue ram", "Panda cory", "Betta", "Celestial pearl danio"]

    ann.vouch(ann.client.send(Server.brood_cards.waiting())[0].id)
    _ = ann.log("guppy", from: Breeder.walter.id())
    tab.click("End practice")
    tab.click("Clear the board")
    expect tab.texts(css(".unscored a")) == ["ann", "Awards Keeper"]
    expect ann.client.send(Server.brood_cards.all()).is_empty()
  })
}

test "a member is told about a practice season, but can't start or end one" with test_tabs {
  play(() => {
    ann = actor("ann")
    expect ann.client.open_tab("/").count(css(".practice")) == 0
    expect ann.client.send(Server.practice.start()) fails e and e.kind is :forbidden
    signed_in("keeper").send(Server.practice.start())
    tab = ann.client.open_tab("/nursery/new")
    expect tab.has_text(css(".practice"), "is cleared when it ends")
      and not tab.is_visible("End practice")
    expect ann.client.send(Server.practice.end()) fails e and e.kind is :forbidden
  })
}

test "the banner warns a member that their own stock goes too" with test_tabs {
  play(() => {
    (ann, bo) = (actor("ann"), actor("bo"))
    bo.enter_stock("discus", "2025-01-10")
    bo.remove_entry("discus", bo.stock_of("discus")[0])
    signed_in("keeper").send(Server.practice.start())
    expect ann.client.open_tab("/").texts(css(".practice p")) == [
      "Practice season. Try anything: every brood, entry of stock, offer and request is cleared when it ends, including your own.",
    ]
  })
}

// How many a member has of each thing that they can add to the board.
fn belongings(member: Actor) -> List<(Text, Int)> {
  offers = member.swaps().offers
  [
    ("brood", member.client.send(Server.brood_cards.mine()).size),
    ("entry of stock", member.client.send(Server.tanks.mine()).size),
    ("offer", offers.count(it => it.giver.id == member.id)),
    ("request", offers.count(it => it.requests.any(request => request.asker.id == member.id))),
  ]
}

test "the banner names just the kinds of thing that a member goes on to lose" with test_tabs {
  play(() => {
    (ann, keeper) = (actor("ann"), signed_in("keeper"))
    keeper.send(Server.practice.start())
    _ = (ann.ask(ann.swaps().offers[0].id), ann.log("guppy"), ann.offer("guppy", 1))
    ann.enter_stock("guppy", "2025-01-10")
    expect belongings(ann).all(((_, count)) => count == 1)

    banner = ann.client.open_tab("/").texts(css(".practice")).join("")
    keeper.send(Server.practice.end())
    for (kind, count) in belongings(ann) { expect banner.contains(kind) == (count == 0) }
  })
}

test "a practice season can't be used to clear real broods" {
  play(() => {
    (_, keeper) = (actor("ann").log("guppy"), signed_in("keeper"))
    expect keeper.send(Server.practice.start()) fails e and e.message.contains("already in use")
    expect keeper.send(Server.practice.end()) fails e and e.message.contains("already ended")
  })
}

test "a practice season can start once the only entry of stock has been removed" with test_tabs {
  play(() => {
    tab = signed_in("keeper").open_tab("/species/guppy")
    tab.click("I keep this species")
    tab.click("Add me to the line")
    expect not tab.is_visible("Start a practice season")
    if each(false, true) { tab.click("I no longer keep it") }
    tab.click("Remove the stock from outside the club, Mar 1, 2027")
    tab.click("Start a practice season")
    expect tab.is_visible("End practice")
  })
}

test "a made-up member doesn't take a real member's name" {
  play(() => {
    keeper = signed_in("keeper")
    keeper.send(Server.people.invite("walter finch", "walter@example.com", :member))
    keeper.send(Server.practice.start())
    listed = keeper.send(Server.account.others()).map(it => Text(it.name))
    expect listed.filter(name => name.contains("alter")) == ["walter finch", "Walter Finch 2"]

    keeper.send(Server.practice.end())
    expect keeper.send(Server.account.others()).map(it => Text(it.name)) == ["walter finch"]
  })
}

// The rules tell real members by their ids, which come from Stet's library.
test "no account is taken for a made-up member" {
  play(() => {
    expect not practice_rules.is_made_up(actor("ann").id)
    expect not practice_rules.is_made_up(signed_in("keeper").send(Server.account.me()).id)
  })
}

test "a practice season has made-up offers, and ending it clears every offer and request"
    with test_tabs {
  play(() => {
    (ann, bo, keeper) = (actor("ann"), actor("bo"), signed_in("keeper"))
    keeper.send(Server.practice.start())
    tab = ann.client.open_tab("/swap")
    tab.click("Ask for a bag of Discus from Marisol Vega")
    expect tab.texts(css(".offer > .water")) == [
      "Discus From Marisol Vega 0 of 1 bag free Down to one tank",
      "Tequila splitfin From Priya Raman 2 of 2 bags free Down to one tank",
      "Endler's livebearer From Bea Lindqvist 12 of 12 bags free",
      "Bristlenose pleco From Walter Finch 6 of 6 bags free",
    ]

    bo.enter_stock("guppy", "2025-01-10")
    id = bo.offer("guppy", 1)
    bo.turn_down(ann.ask(id))
    bo.hand_over(ann.ask(id))
    keeper.send(Server.practice.end())
    tab.reload()
    expect tab.count(css(".offer, .errand, .notice, .tally")) == 0

    // The table is then as good as new.
    (cy, di) = (actor("cy"), actor("di"))
    bo.enter_stock("discus", "2025-01-10")
    for member in [ann, cy] { member.enter_stock("guppy", "2026-01-10") }
    _ = (bo.offer("discus", 1), ann.offer("guppy", 1), cy.offer("guppy", 1))
    dis = di.client.open_tab("/species/discus")
    dis.click("See bo's offer")
    expect dis.texts(css(".offer :is(.water small, .warning)"))
      == ["From bo", "Down to one tank", "From cy", "From ann"]
    expect dis.texts(css(".sought .water small")) == ["From bo"]
  })
}

test "a practice season can't start while a hand-over is unanswered" with test_tabs {
  play(() => {
    (ann, bo, keeper) = (actor("ann"), actor("bo"), signed_in("keeper"))
    bo.enter_stock("discus", "2025-01-10")
    slip = ann.ask(bo.offer("discus", 1))
    bo.hand_over(slip)
    bo.remove_entry("discus", bo.stock_of("discus")[0])
    expect keeper.send(Server.practice.start()) fails e and e.message.contains("A hand-over")
    tab = keeper.open_tab("/")
    expect not tab.is_visible("Start a practice season")

    ann.deny(slip)
    tab.reload()
    tab.click("Start a practice season")
    expect tab.is_visible("End practice")
  })
}
