// What becomes of an invitation when its sender stops being an admin.
import server/scenarios { TestClient, anonymous, checkpoint, kill, start, wait }
import ./account { mailed_code, signed_in }
import ./main { play }
import ./people { invited }
import ./reset
import ./roles { Role }

with scenarios

// Returns the code in the link that they're mailed.
fn invite(sender: TestClient, name: Str, role: Role = :officer) -> Text {
  since = checkpoint()
  sender.send(Server.people.invite(name, "{name}@example.com", role))
  mailed_code(name, since)
}

// Uses "Forgot your password?", once the ten minutes between mails have passed.
fn ask_for_link(name: Str) -> Text? {
  wait(11m, jumps: 1)
  since = checkpoint()
  anonymous().send(Server.reset.send_link("{name}@example.com"))
  wait(20s)
  if since.outgoing_calls("MAIL").is_empty() { none } else { mailed_code(name, since) }
}

// Returns false if the link is refused as expired.
fn accept(code: Str) -> Bool {
  anonymous().send(Server.reset.set_password(code, "a-password")) catch e {
    expect e.message == "This link has been used or has expired."
    return false
  }

  true
}

fn names_in_people(admin: TestClient) -> List<Text> {
  admin.send(Server.people.list()).map(it => it.name)
}

test "case 1: a disabled admin's invitations end for good, and can be sent afresh" {
  play(() => {
    (admin, (ann, ann_id)) = (signed_in("admin"), invited("Ann", :admin))
    (spares, gwens) = (invite(ann, "spare", :admin), invite(ann, "gwen"))
    spares_second = ask_for_link("spare") else panic("an invitee can ask for another link")

    for is_disabled in [true, false] {
      admin.send(Server.people.set_disabled(ann_id, is_disabled))
      for code in [spares, spares_second, gwens] { expect not accept(code) }
      expect names_in_people(admin) == ["Admin", "Ann"]
      expect ask_for_link("spare") is none and ask_for_link("gwen") is none
    }

    afresh = invite(admin, "gwen")
    expect not accept(gwens) and accept(afresh)
    expect signed_in("gwen").send(Server.account.me()).role is :officer
  })
}

test "case 2: a demotion ends just the unused invitations that the admin was the last to send" {
  play(() => {
    (admin, (ann, ann_id)) = (signed_in("admin"), invited("Ann", :admin))
    (gwens, _, ifans) = (invite(ann, "gwen"), invite(ann, "huw"), invite(ann, "ifan"))
    expect accept(gwens)
    huws_newer = invite(admin, "huw")
    wait(2s)
    kill()
    start([])

    role: Role = each(:editor, :admin)
    admin.send(Server.people.set_role(ann_id, role))
    expect signed_in("gwen").send(Server.account.me()).name == "gwen"
    expect accept(huws_newer)
    expect accept(ifans) == (role is :admin)
  })
}
