import calls { Edit, Seen }
import server/access_test { Customer }
import server/request_search
import server/scenarios { anonymous }
import server/two_worlds
import ./account
import ./awards
import ./brood_cards
import ./cast { Actor, Slip, actor, first_keeper, joined, signed_in }
import ./catalog
import ./lines
import ./main { play }
import ./nursery
import ./people
import ./practice
import ./standings
import ./swap

// This finds each export by itself, and fails if a member can see or change what's another's, or
// use what's only for the keeper. The board is meant to be shared, so its parts are listed here.
test "each route keeps users apart" with scenarios {
  set_time_limit(5m)
  access_test.run(play, set_up_users, [
    :shared("/_calls/reset/*"),
    :shared("/_calls/catalog/list"),
    :shared("/_calls/account/others"),
    :shared("/_calls/brood_cards/all"),
    :shared("/_calls/brood_cards/one"),
    :shared("/_calls/brood_cards/waiting"),
    :shared("/_calls/brood_cards/chores"),
    :shared("/_calls/standings/*"),
    :shared("/_calls/lines/*"),
    :shared("/_calls/offer_cards/all"),
    :shared("/_calls/offer_cards/of_species"),
    :shared("/_calls/swap/ask"),
    :shared("/_calls/awards/vouch"),

    // Any member can be named as a supplier.
    :shared_input("/_calls/nursery/*", "supplier_id"),
    :shared_input("/_calls/tanks/*", "supplier_id"),
  ])
}

// The test above lets a `:shared` route send anything. This one plays a scene twice, changing only
// a secret, and fails if any route then sends an outsider something different.
test "only the keeper can tell what a member's email address is" with scenarios {
  set_time_limit(5m)
  two_worlds.run(play, worlds => {
    (keeper, bo) = (signed_in("keeper"), actor("bo"))
    _ = worlds.secretly_either(
      owner: keeper,
      outsiders: [bo.client, anonymous()],
      () => keeper.post_call(Server.people.invite("Ann", "ann@example.com", :member)),
      () => keeper.post_call(Server.people.invite("Ann", "amy@example.com", :member)),
    )
    _ = bo.log("guppy")
    for outsider in [bo.client, anonymous()] {
      _ = outsider.post_call(Server.practice.start())
      _ = outsider.post_call(Server.practice.end())
    }
  })
}

// A proof says nothing about a call that panics, so this looks for a request that does. It has just
// four seeds, since each takes half a minute.
test "no request panics or breaks a rule" with scenarios {
  set_time_limit(10m)
  request_search.run(play, each(0, 1, 2, 3), set_up_users)
}

// This is called for each of two users, on one server. If the test can't make an export work, it
// prints a line to add here, and a release waits for that.
fn set_up_users(name: Str) -> Customer {
  (member, signed_out, keeper) = (actor(name), joined("old-{name}"), signed_in("keeper"))
  expect signed_out.post("/_calls/sign_out", "").status() == 204
  leaver = actor("left-{name}", :keeper)
  use_the_board(member, leaver)
  Customer {
    people: [member.client],
    staff: [copy keeper],  // They may see every user's data.
    staff_only: [
      "/_calls/people/*", "/_calls/practice/start", "/_calls/practice/end", "/_calls/catalog/add",
      "/_calls/catalog/update", "/_calls/awards/strike", "/_calls/awards/add_supplier",
      "/_calls/awards/possible_suppliers",
    ],
    refused: [(signed_out, "/_calls/account/me")],
    leavers: [(leaver.client, keeper.new_call(Server.people.set_disabled(leaver.id, true)))],
  }
}

// Shows the test the calls that it can't make up by itself.
fn use_the_board(member: Actor, keeper: Actor) {
  (scored, struck) = (member.raise("guppy"), member.raise("platy"))
  keeper.vouch(scored)
  keeper.vouch(struck)
  _ = member.raise("ram", from: keeper.id)

  // The test copies a brood to lose or delete out of a list, and most lists have everyone's. It
  // finds each member's own if their oldest is counted and still unconfirmed.
  _ = member.raise("betta", from: keeper.id, days_old: 90)

  use_the_swap_table(member, keeper)

  // These only work once, so they come last, and the test has the others try them first.
  adding = Server.awards.add_supplier(keeper.sees(scored), first_keeper().id)
  keeper.strike(struck)
  keeper.client.send(adding)
}

// The member takes each step of a swap once, which the test has the others try first.
fn use_the_swap_table(member: Actor, other: Actor) {
  guppies = member.offer("guppy", 2)
  member.turn_down(other.ask(guppies))
  member.hand_over(other.ask(guppies))

  other.enter_stock("discus", "2025-01-10")
  discus = other.offer("discus", 2)
  member.cancel(member.ask(discus))
  refused = member.ask(discus)
  other.turn_down(refused)
  member.client.send(Server.swap.dismiss(discus, refused.number))
  for has_arrived in [false, true] {
    slip = member.ask(discus)
    other.hand_over(slip)
    if has_arrived { member.confirm(slip) } else { member.deny(slip) }
  }
}

// ## The changes that the search can't make

type Chore =
  | raise
  | raise_own
  | vouch
  | add_supplier
  | strike
  | lose
  | delete
  | regrade
  | invite
  | readdress
  | withdraw
  | start
  | end
  | offer
  | ask
  | swap_step

// Each number picks the brood, the member or the grade.
test "any run of chores is saved or refused, and leaves the board readable" (
  chores: [(Chore, u8); 40],
) with scenarios {
  set_time_limit(5m)
  play(() => {
    (ann, kim) = (actor("ann"), actor("kim", :keeper))
    for (chore, pick) in chores {
      do_chore(ann, kim, chore, pick) catch e { expect e.status is some(400..=409) }
    }

    _ = kim.client.send(Server.people.list())
    _ = ann.client.send(Server.brood_cards.all())
    _ = ann.client.send(Server.standings.board(none))
    _ = ann.client.send(Server.lines.one("guppy"))
    _ = ann.client.send(Server.lines.holdings())
    _ = (ann.swaps(), kim.swaps())
  })
}

fn do_chore(ann: Actor, kim: Actor, chore: Chore, pick: u8) {
  others = ann.client.send(Server.account.others())
  other_id = others[pick % others.size].id
  cards = ann.client.send(Server.brood_cards.mine())
  seen = cards.get(pick % max(1, cards.size)).map(card => Seen.of(card.facts))
  match chore {
    :raise => _ = ann.raise("guppy", from: other_id)
    :raise_own => _ = ann.raise("platy")
    :vouch => kim.client.send(Server.awards.vouch(seen else return))
    :add_supplier => kim.client.send(Server.awards.add_supplier(seen else return, other_id))
    :strike => kim.client.send(Server.awards.strike(seen else return, "Hybrids"))
    :lose => ann.client.send(Server.nursery.mark_lost(seen else return))
    :delete => ann.delete(seen?.value.id else return)
    :regrade => {
      was = kim.client.send(Server.lines.one("guppy")).listed.species
      now = Species { ..was, grade: club.Grade.all[pick % club.Grade.all.size] }
      _ = kim.client.send(Server.catalog.update("guppy", Edit.of(was, now)))
    }
    :invite => kim.client.send(Server.people.invite("Guest {pick}", "{pick}@example.com", :member))
    :readdress => kim.client.send(Server.people.correct_address(other_id, "{pick}@example.com"))
    :withdraw => kim.client.send(Server.people.withdraw(other_id))
    :start => kim.client.send(Server.practice.start())
    :end => kim.client.send(Server.practice.end())
    :offer => _ = ann.offer("guppy", 1)
    :ask => for card in kim.swaps().offers { _ = kim.ask(card.id) }
    :swap_step => for member in [ann, kim] {
      errand = member.swaps().errands.first().map(it => copy it) else continue
      slip = Slip { offer_id: errand.offer_id, number: errand.request.number }
      match (errand.request.turn, pick % 2) {
        (:reserved, 0) => member.hand_over(slip)
        (:reserved, _) => member.turn_down(slip)
        (_, 0) => member.confirm(slip)
        else => member.deny(slip)
      }

      return
    }
  }
}
