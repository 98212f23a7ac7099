import test_tabs { open_tab }
import server/scenarios { anonymous, becomes_true, checkpoint }
import ./helpers/accounts { id_of, joined, mailed_code, officer, sign_in_by_form, signed_in }
import ./helpers/notices { drafted }
import ./main { play }
import ./people
import ./reset

test "an admin invites someone as an admin, demotes them, and disables them"
    with scenarios, test_tabs {
  play(() => {
    (office, since) = (signed_in("admin").open_tab("/account"), checkpoint())
    office.click("People")
    office.type("Their name", "ann")
    office.type("Their email", "ann@example.com")
    office.type("Their role", "admin")
    office.click("Invite")
    anonymous().send(Server.reset.set_password(mailed_code("ann", since), "a-password"))

    ann = signed_in("ann")
    expect ann.send(Server.people.list()).size == 2
    office.click("Change ann@example.com")
    office.click(test_tabs.role(:menuitemradio, "Officer"))
    expect ann.send(Server.people.list()) fails e and e.kind is :forbidden
    office.click("Change ann@example.com")
    office.click("Disable account")
    expect ann.send(Server.people.list()) fails e and e.kind is :signed_out
  })
}

test "only an admin can see, invite or change people" with scenarios {
  play(() => {
    ((ann, ann_id), (_, bo_id)) =
      (joined("ann", each(:officer, :translator, :editor)), joined("bo"))
    expect ann.send(Server.people.list()) fails e and e.kind is :forbidden
    expect ann.send(Server.people.invite("cy", "cy@example.com", :officer)) fails e
      and e.kind is :forbidden
    expect ann.send(Server.people.set_role(ann_id, :admin)) fails e and e.kind is :forbidden
    expect ann.send(Server.people.set_disabled(bo_id, true)) fails e and e.kind is :forbidden
  })
}

test "an admin can disable another, even the first, but not themselves" with scenarios {
  play(() => {
    ((ann, ann_id), first) = (joined("ann", :admin), signed_in("admin"))
    ann.send(Server.people.set_disabled(id_of(ann, "admin"), true))
    expect first.send(Server.people.list()) fails e and e.kind is :signed_out
    expect ann.send(Server.people.set_disabled(ann_id, true)) fails e and e.kind is :forbidden
  })
}

test "someone who is disabled while editing is signed out, and has their edit once they're enabled"
    with scenarios, test_tabs {
  play(() => {
    owen = officer()
    tab = owen.open_tab("/board/{drafted(owen)}")
    tab.click("Edit the English")
    tab.type("English text", "Bins go out on Sunday.")

    admins = signed_in("admin").open_tab("/people")
    admins.click("Change owen@example.com")
    admins.click("Disable account")
    expect becomes_true(1m, () => tab.is_visible("Your session has ended."))
    expect not tab.is_visible("English text")
    sign_in_by_form(tab, "owen", "a-password")
    expect tab.is_visible("That account has been disabled.")

    admins.click("Change owen@example.com")
    admins.click("Enable account")
    sign_in_by_form(tab, "owen", "a-password")
    expect not tab.is_visible("Your session has ended.") and tab.is_visible("English text")
    expect tab.value("English text") == "Bins go out on Sunday."
  })
}
