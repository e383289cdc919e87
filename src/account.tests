import test_tabs { open_tab }
import server/scenarios
import ./cast { joined, sign_in_by_form }
import ./main { play }

test "signing in takes the right password, which its owner can change" with scenarios, test_tabs {
  play(() => {
    (_, tab) = (joined("ann"), open_tab("/"))
    sign_in_by_form(tab, "ann", "a-wrong-one")
    expect tab.is_visible("Those details don't match an account.")
    sign_in_by_form(tab, "ann", "a-password")
    tab.visit("/account")
    tab.type("Current password", "a-password")
    tab.type("New password", "another-password")
    tab.click("Change password")
    expect tab.is_visible("Your password has been changed.")
  })
}

test "a visitor is told how to score, and sees nothing of the board" with scenarios, test_tabs {
  play(() => {
    tab = open_tab(each("/", "/species/guppy", "/broods"))
    expect tab.is_visible("How to score") and tab.is_visible("Sign in")
    expect not tab.is_visible("Standings")
  })
}
