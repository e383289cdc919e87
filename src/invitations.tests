// Correcting the address of an invitation, and withdrawing one.
import tasks
import test_tabs { BrowserTab }
import server/scenarios { TestClient, anonymous, checkpoint, set_peer, wait }
import ./account
import ./cast { actor, id_of, mailed_code, signed_in }
import ./lines
import ./main { play }
import ./people
import ./reset
import ./roles { Role }

with scenarios

// Invites Pat at pta@example.com, and returns their id and the code in their link.
fn misinvite(keeper: TestClient, role: Role = :member) -> (Text, Text) {
  since = checkpoint()
  keeper.send(Server.people.invite("Pat", "pta@example.com", role))
  (id_of(keeper, "pta"), mailed_code("pta", since))
}

// Returns the code in the new link.
fn correct(keeper: TestClient, id: Str, mailbox: Str) -> Text {
  since = checkpoint()
  keeper.send(Server.people.correct_address(id, "{mailbox}@example.com"))
  mailed_code(mailbox, since)
}

// Returns whether the link worked.
fn accept(code: Str) -> Bool {
  anonymous().send(Server.reset.set_password(code, "a-password")) catch e {
    expect e.code == "bad-link"
    return false
  }

  true
}

fn open_correction(keeper: TestClient) -> BrowserTab {
  office = keeper.open_tab("/people")
  office.click("Change Pat")
  office.click("Correct the address")
  office
}

test "an invitee whose address is corrected signs in to their bonus" with test_tabs {
  play(() => {
    (ann, bo, keeper) = (actor("ann"), actor("bo"), signed_in("keeper"))
    (id, first_link) = misinvite(keeper)
    ann.vouch(bo.raise("ram", from: id, days_old: 70))
    line = ann.client.send(Server.lines.one("ram"))

    (office, since) = (open_correction(keeper), checkpoint())
    expect office.is_visible("Their invitation went to pta@example.com.")
    office.type("Their email", "pat@example.com")
    office.click("Send a new link")
    expect office.is_visible("Their new link is on its way.")
    expect office.is_visible("pat@example.com") and not office.is_visible("pta@example.com")
    expect not accept(first_link)
    expect accept(mailed_code("pat", since)) and since.outgoing_calls("MAIL").size == 1

    pat = signed_in("pat").send(Server.account.me())
    expect pat.name == "Pat" and ann.total_of(pat.id) == 15 and ann.total_of(bo.id) == 30
    expect ann.client.send(Server.lines.one("ram")) == line
    keeper.send(Server.people.invite("Sam", "pta@example.com", :member))
    expect ann.total_of(id_of(keeper, "pta")) == 0
  })
}

test "an invitee keeps their role, and their present address just gets a new link" {
  play(() => {
    (keeper, role, mailbox) = (signed_in("keeper"), each(Role.all), each("pat", "pta", "PTA"))
    (id, first_link) = misinvite(keeper, role)
    new_link = correct(keeper, id, mailbox)
    expect not accept(first_link) and accept(new_link)
    pat = signed_in(mailbox).send(Server.account.me())
    expect pat.id == id and pat.is_keeper == (role is :keeper)
  })
}

test "a refused correction changes nothing and mails nothing" {
  play(() => {
    (ann, bo, keeper) = (actor("ann"), actor("bo"), signed_in("keeper"))
    bo.leave()
    keeper.send(Server.people.invite("Sam", "sam@example.com", :member))
    (id, first_link) = misinvite(keeper, each(Role.all))
    (everyone, since) = (keeper.send(Server.people.list()), checkpoint())

    for taken in ["ann@example.com", "ANN@example.com", "bo@example.com", "sam@example.com"] {
      expect keeper.send(Server.people.correct_address(id, taken)) fails e and e.code == "taken"
    }

    for invalid in ["pat", "", "pat@"] {
      expect keeper.send(Server.people.correct_address(id, invalid)) fails e
        and e.code == "bad_name"
    }

    expect correct(ann.client, id, "pat") fails e and e.kind is :forbidden
    expect correct(anonymous(), id, "pat") fails e and e.kind is :signed_out
    expect correct(keeper, "nobody", "pat") fails e and e.kind is :not_found
    for member_id in [ann.id, bo.id, id_of(keeper, "keeper")] {
      expect correct(keeper, member_id, "pat") fails e and e.message.contains("already accepted")
    }

    wait(1m)
    expect keeper.send(Server.people.list()) == everyone
    expect since.outgoing_calls("MAIL").is_empty() and accept(first_link)
  })
}

test "a correction is refused if the invitee accepts while it's being typed" with test_tabs {
  play(() => {
    keeper = signed_in("keeper")
    (id, first_link) = misinvite(keeper)
    office = open_correction(keeper)
    office.type("Their email", "pat@example.com")
    expect accept(first_link)
    wait(each(0s, 15s))
    office.click("Send a new link")
    expect office.is_visible("They've already accepted, so their address can't be changed.")
    expect signed_in("pta").send(Server.account.me()).id == id

    office.click("Cancel")
    office.reload()
    office.click("Change Pat")
    expect office.is_visible("Disable") and not office.is_visible("Correct the address")
  })
}

test "of an acceptance and a correction at the same moment, just one is saved" {
  play(() => {
    keeper = signed_in("keeper")
    (id, first_link) = misinvite(keeper)
    racers = [
      anonymous().new_call(Server.reset.set_password(first_link, "a-password")),
      keeper.new_call(Server.people.correct_address(id, "pat@example.com")),
    ]
    simulate(only: [], () => {
      saved = tasks.map_index(2, i => racers[i].send().status() == 200)
      pat = keeper.send(Server.people.list()).first_where(it => it.id == id) else never
      expect saved == [not pat.is_invited, pat.is_invited]
      expect pat.email == if pat.is_invited { "pat@example.com" } else { "pta@example.com" }
    })
  })
}

test "a disabled invitee's address can be corrected once they're enabled" {
  play(() => {
    keeper = signed_in("keeper")
    ((id, _), since) = (misinvite(keeper), checkpoint())
    keeper.send(Server.people.set_disabled(id, true))
    expect correct(keeper, id, each("pat", "pta")) fails e and e.message.contains("disabled")
    keeper.send(Server.people.set_disabled(id, false))
    wait(1m)
    expect id_of(keeper, "pta") == id and since.outgoing_calls("MAIL").is_empty()
    expect accept(correct(keeper, id, "pat"))
  })
}

test "an earlier link ends at once, even if the new one can't be mailed yet" {
  play(() => {
    (keeper, mailbox) = (signed_in("keeper"), each("pat", "pta"))
    ((id, first_link), since) = (misinvite(keeper), checkpoint())
    set_peer("smtp", :down)
    keeper.send(Server.people.correct_address(id, "{mailbox}@example.com"))
    expect not accept(first_link)
    wait(3s)
    set_peer("smtp", :ok)
    expect accept(mailed_code(mailbox, since))
  })
}

test "a link that's still waiting to be mailed never goes to the old address" {
  play(() => {
    (keeper, since) = (signed_in("keeper"), checkpoint())
    set_peer("smtp", :down)
    keeper.send(Server.people.invite("Pat", "pta@example.com", :member))
    wait(3s)
    keeper.send(Server.people.correct_address(id_of(keeper, "pta"), "pat@example.com"))
    set_peer("smtp", :ok)
    anonymous().send(Server.reset.send_link("pta@example.com"))
    wait(1m)
    expect since.outgoing_calls("MAIL pta").is_empty() and accept(mailed_code("pat", since))
  })
}

test "a link that's on its way to the old address during the correction doesn't work" {
  play(() => {
    (keeper, since) = (signed_in("keeper"), checkpoint())
    set_peer("smtp", :slow(5s))
    keeper.send(Server.people.invite("Pat", "pta@example.com", :member))
    wait(2s)
    new_link = correct(keeper, id_of(keeper, "pta"), "pat")
    wait(1m)
    expect not accept(mailed_code("pta", since)) and accept(new_link)
  })
}

test "a corrected invitation can be asked for again, sent again or withdrawn" {
  play(() => {
    keeper = signed_in("keeper")
    (id, _) = misinvite(keeper)
    link = correct(keeper, id, "pat")
    wait(11m)
    since = checkpoint()
    match each(0..3) {
      0 => anonymous().send(Server.reset.send_link("pat@example.com"))
      1 => keeper.send(Server.people.invite("Pat", "pat@example.com", :member))
      else => {
        keeper.send(Server.people.withdraw(id))
        expect not accept(link)
        return
      }
    }

    expect accept(mailed_code("pat", since)) and id_of(keeper, "pat") == id
  })
}

test "correcting an expired invitation gives it another week" {
  play(() => {
    (id, first_link) = misinvite(signed_in("keeper"))
    wait(24h * 8)
    expect not accept(first_link)
    new_link = correct(signed_in("keeper"), id, each("pat", "pta"))
    wait(24h * 6)
    expect accept(new_link)
  })
}

// ## Withdrawing

test "an invitation can't be withdrawn while its invitee is named as a supplier" {
  play(() => {
    (ann, keeper) = (actor("ann"), signed_in("keeper"))
    keeper.send(Server.people.invite("zoe", "zoe@example.com", :member))
    zoe_id = id_of(keeper, "zoe")
    withdrawing = Server.people.withdraw(zoe_id)

    id = ann.log("guppy", from: zoe_id)
    expect keeper.send(withdrawing) fails e and e.message.contains("Disable their account")
    ann.delete(id)
    ann.enter_stock("guppy", "{ann.days_ago(0)}", from: zoe_id)
    expect keeper.send(withdrawing) fails e and e.message.contains("Disable their account")
    ann.remove_entry("guppy", ann.stock_of("guppy")[0])
    keeper.send(withdrawing)
  })
}
