import test_tabs { open_tab }
import server/scenarios { anonymous }
import ./lab { member, sign_in_by_form, signed_in }
import ./main { play }
import ./people
import ./reset

test "signing in takes the right password, which its owner can change" with scenarios, test_tabs {
  play(() => {
    (_, tab) = (member("ann"), open_tab("/"))
    sign_in_by_form(tab, "ann", "a-wrong-one")
    expect tab.is_visible("Those details don't match an account.")
    sign_in_by_form(tab, "ann", "a-password")
    tab.visit("/account")
    tab.type("Current password", "a-password")
    tab.type("New password", "another-password")
    tab.click("Change password")
    expect tab.is_visible("Your password has been changed.")
  })
}

test "an invitation's address can't be signed in to until its link is used" with scenarios {
  play(() => {
    signed_in("admin").send(Server.people.invite("Ann", "ann@example.com", :curator))
    expect anonymous().send(Server.reset.set_password("a-guess", "a-password")) fails _
    expect anonymous().send(Server.account.sign_in("ann@example.com", "a-password")) fails _
  })
}

test "the first curator puts in their own name" with scenarios, test_tabs {
  play(() => {
    tab = signed_in("admin").open("/account")
    tab.type("Your name", "Hala Mansour")
    tab.click("Save name")
    expect tab.has_text("Your account", "Hala Mansour")
  })
}
