import test_tabs { css }
import server/scenarios { anonymous, checkpoint, start }
import ./account
import ./cast { actor, id_of, joined, mailed_code, signed_in }
import ./main { play }
import ./people
import ./reset

test "the keeper invites another keeper, demotes them, and disables them"
    with scenarios, test_tabs {
  play(() => {
    (office, since) = (signed_in("keeper").open_tab("/"), checkpoint())
    office.click("Your menu")
    office.click("People")
    office.click("Invite someone")
    office.type("Their name", "ann")
    office.type("Their email", "ann@example.com")
    office.type("Their role", "keeper")
    office.click("Invite")
    expect office.texts(css("td .badge")) == ["keeper", "invited", "keeper"]
    anonymous().send(Server.reset.set_password(mailed_code("ann", since), "a-password"))

    ann = signed_in("ann")
    expect ann.send(Server.people.list()).size == 2
    office.click("Change ann")
    office.click("Make a member")
    expect ann.send(Server.people.list()) fails e and e.kind is :forbidden
    office.click("Change ann")
    office.click("Disable")
    expect ann.send(Server.people.list()) fails e and e.kind is :signed_out
  })
}

test "a member can't invite anyone, give a role or disable an account" with scenarios {
  play(() => {
    (ann, bo) = (actor("ann"), actor("bo"))
    call = each(
      Server.people.invite("cy", "cy@example.com", :member),
      Server.people.set_role(ann.id, :keeper),
      Server.people.set_disabled(bo.id, true),
    )
    expect ann.client.send(call) fails e and e.kind is :forbidden
  })
}

test "a keeper can disable another, even the first, but not themselves" with scenarios {
  play(() => {
    (ann, first) = (actor("ann", :keeper), signed_in("keeper"))
    ann.client.send(Server.people.set_disabled(id_of(ann.client, "keeper"), true))
    expect first.send(Server.people.list()) fails e and e.kind is :signed_out
    expect ann.client.send(Server.people.set_disabled(ann.id, true)) fails e
      and e.kind is :forbidden
  })
}

test "a member changes their name, but not to someone else's" with scenarios, test_tabs {
  play(() => {
    (ann, _) = (joined("ann"), joined("bo"))
    tab = ann.open_tab("/account")
    tab.type("Name", " BO")
    tab.click("Change name")
    expect tab.is_visible("Another member has that name. Add an initial.")
    tab.type("Name", "Ann Lee")
    tab.click("Change name")
    expect ann.send(Server.account.me()).name == "Ann Lee"
    expect signed_in("keeper")
        .send(Server.people.invite("ann lee", "lee@example.com", :member)) fails e
      and e.message.contains("Another member has that name")
  })
}

test "a phone's curly apostrophe doesn't make a new name" with scenarios {
  play(() => {
    keeper = signed_in("keeper")
    keeper.send(Server.people.invite("Pat O'Brien", "pat@example.com", :member))
    expect keeper.send(Server.people.invite("Pat O’Brien", "patrick@example.com", :member)) fails e
      and e.message.contains("Another member has that name")
  })
}

test "an address can be invited again, but not as someone else" with scenarios {
  play(() => {
    keeper = signed_in("keeper")
    keeper.send(Server.people.invite("pat", "home@example.com", :member))
    expect keeper.send(Server.people.invite("Sam", "home@example.com", :member)) fails e
      and e.message == "That address has already been invited, as pat."
    keeper.send(Server.people.invite("Pat", "home@example.com", :member))
    expect keeper.send(Server.account.others()).map(it => Text(it.name)) == ["Pat"]
  })
}

test "a keeper from a new ADMIN_EMAIL doesn't share an earlier one's name" with scenarios {
  play(() => {
    start(["ADMIN_EMAIL=second@example.com"])
    start(["ADMIN_EMAIL=third@example.com"])
    expect signed_in("third").send(Server.people.list()).map(it => Text(it.name)).sorted()
      == ["Awards Keeper", "Awards Keeper 2", "Awards Keeper 3"]
  })
}
