import test_tabs { css, open_tab }
import server/scenarios { anonymous, checkpoint, wait }
import ./main { play }
import ./sailors { first_admin, sailor, sign_in_by_form }
import ./two_boats { set_up_two_boats, timed }
import ./people

test "signing in takes the right password, which its owner can change" with scenarios, test_tabs {
  play(() => {
    (_, tab) = (sailor("ann"), open_tab("/"))
    sign_in_by_form(tab, "ann", "a-wrong-one")
    expect tab.is_visible("Those details don't match an account.")
    sign_in_by_form(tab, "ann", "a-password")
    tab.visit("/account")
    tab.type("Current password", "a-password")
    tab.type("New password", "another-password")
    tab.click("Change password")
    expect tab.is_visible("Your password has been changed.")
  })
}

test "nobody joins without an invitation" with scenarios, test_tabs {
  play(() => {
    club = set_up_two_boats(timed)
    tab = open_tab("/")
    expect tab.is_visible("New here? Ask the race officer for an invitation.")
    expect tab.texts(css("main :is(button, a)")) == ["Sign in", "Forgot your password?"]

    since = checkpoint()
    joining = Server.account.join("Pat", "pat@example.com", "a-password", each(none, some("")))
    expect anonymous().send(joining) fails e and e.message == "You need an invitation to join."
    expect anonymous().send(Server.account.sign_in("pat@example.com", "a-password")) fails _
    wait(1m)
    expect since.outgoing_calls("MAIL").is_empty()
    expect club.admin.send(Server.people.list()).size == 10
  })
}

test "the first admin gives their own name" with scenarios, test_tabs {
  play(() => {
    admin = first_admin()
    tab = admin.open_tab("/account")
    tab.type("Your name", "Ada Quay")
    tab.click("Save name")
    expect admin.send(Server.people.list())[0].name == "Ada Quay"
  })
}
