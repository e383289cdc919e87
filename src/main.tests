// Scenes run the real main on a simulated network, disk and clock.
import test_tabs { css, open_tab }
import server/scenarios
import ./cast { joined, lanes, mailed_code, sign_in_by_form }  // `joined` is for stet eval.

// Starts the server and runs a scene.
pub fn play(scene: fn()) {
  settings: [Str] = [
    "ADMIN_EMAIL=keeper@example.com",
    "ADMIN_PASSWORD=a-password",
    "SMTP={scenarios.mail_relay_address("smtp")}",
    "MAIL_FROM=app@example.com",
    "SITE_URL=https://app.example",
  ]

  scenarios.run(main, settings: settings, scene)
}

test "README.md's example ends with a brood in the standings" with scenarios, test_tabs {
  play(() => {
    (tab, since) = (open_tab("/"), scenarios.checkpoint())
    sign_in_by_form(tab, "keeper", "a-password")
    tab.click("My broods")
    tab.click("Log a spawning")
    tab.type(css("[role=combobox]"), "Guppy")
    tab.click("Guppy")
    tab.type("Day the fry hatched or were born", "2026-12-01")
    tab.click("Log it")
    tab.type("Fry alive", "12")
    tab.click("Save count")

    for control in ["Your menu", "People", "Invite someone"] { tab.click(control) }
    tab.type("Their name", "Ann")
    tab.type("Their email", "ann@example.com")
    tab.click("Invite")
    tab.visit("/reset#{mailed_code("ann", since)}")
    tab.type("Password", "a-password")
    tab.click("Set password")
    tab.click("Sign in with it")
    sign_in_by_form(tab, "ann", "a-password")

    tab.click(css("nav [href='/vouch']"))
    tab.click("Vouch for Guppy, bred by Awards Keeper")
    tab.click("I've seen them")
    tab.click("Standings")
    expect lanes(tab) == ["1 | Awards Keeper | 10 | 10 bred | 0 bonus"]
    expect tab.count(css(".lane [aria-label=Guppy]")) == 1
  })
}
