import test_tabs { open_tab }
import server/scenarios { anonymous, checkpoint }
import ./account
import ./helpers/accounts {
  accept, ask_for_link, joined, mailed_code, send_invitation, sign_in_by_form, signed_in,
}
import ./main { play }

test "a mailed link replaces a forgotten password, and works once" with scenarios, test_tabs {
  play(() => {
    (old_session, tab, since) = (joined("ann").0, open_tab("/board"), checkpoint())
    tab.click("Forgot your password?")
    tab.type("Email", "ann@example.com")
    tab.click("Send a link")
    code = mailed_code("ann", since)

    tab.visit("/reset#{code}")
    tab.type("Password", "another-password")
    tab.click("Set password")
    tab.click("Sign in with it")
    sign_in_by_form(tab, "ann", "another-password")
    expect tab.is_visible("Sign out")
    expect old_session.send(Server.account.me()) fails e and e.kind is :signed_out
    expect anonymous().send(Server.reset.set_password(code, "a-third-password")) fails _
  })
}

test "an invitation sets a password after a change to Welsh, and works once"
    with scenarios, test_tabs {
  play(() => {
    code = send_invitation(signed_in("admin"), "mair")
    tab = open_tab("/reset#{code}")
    tab.click("Cymraeg")
    tab.type("Cyfrinair", "a-password")
    tab.click("Gosod y cyfrinair")
    expect tab.is_visible("Mae eich cyfrinair wedi'i osod.")
    expect signed_in("mair").send(Server.account.me()).name == "mair"
    expect not accept(code)
  })
}

test "a reset link sets a password however often the language is changed"
    with scenarios, test_tabs {
  play(() => {
    _ = joined("mair")
    code = ask_for_link("mair") else panic("a member can ask for a link")
    tab = open_tab("/reset?lang=cy#{code}")
    for language in ["English", "Cymraeg", "English"] { tab.click(language) }
    if each(false, true) { tab.reload() }
    tab.type("Password", "another-password")
    tab.click("Set password")
    tab.click("Sign in with it")
    sign_in_by_form(tab, "mair", "another-password")
    expect tab.is_visible("Sign out")
  })
}
