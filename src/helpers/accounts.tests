// The staff in a scene, and how they join and sign in. Everyone's password is "a-password".
import test_tabs { BrowserTab }
import server/scenarios {
  Checkpoint, TestClient, anonymous, as_user, becomes_true, checkpoint, last_as_reply, wait,
}
import ../account
import ../people
import ../reset
import ../roles { Role }

pub fn officer(name: Str = "Owen") -> TestClient { joined(name).0 }
pub fn translator(name: Str = "Tesni") -> TestClient { joined(name, :translator).0 }
pub fn editor() -> TestClient { joined("Elin", :editor).0 }

// Returns someone who has accepted the admin's invitation and signed in, and their account's id.
pub fn joined(name: Str, role: Role = :officer) -> (TestClient, Text) {
  admin = signed_in("admin")
  expect accept(send_invitation(admin, name, role))
  (signed_in(login_of(name)), id_of(admin, login_of(name)))
}

// What comes before the @ in their address, which is "owen" for Owen Pritchard.
fn login_of(name: Str) -> Text { name.cut(' ').0.lower_ascii() }

pub fn id_of(staff: TestClient, name: Str) -> Text {
  everyone = staff.send(Server.people.list())
  copy (everyone.first_where(it => it.email == "{name}@example.com") else panic("not listed")).id
}

// The settings in `play` add an admin, who is `signed_in("admin")`.
pub fn signed_in(name: Str) -> TestClient {
  signing_in = Server.account.sign_in("{name}@example.com", "a-password")
  as_user(name).with_login(anonymous().post_call(signing_in))
}

pub fn sign_in_by_form(tab: BrowserTab, name: Str, password: Str) {
  tab.type("Email", "{name}@example.com")
  tab.type("Password", password)
  tab.click("Sign in")
}

// ## Mailed links

// Returns the code in the link that they're mailed, which they haven't used yet.
pub fn send_invitation(sender: TestClient, name: Str, role: Role = :officer) -> Text {
  since = checkpoint()
  sender.send(Server.people.invite(name, "{login_of(name)}@example.com", role))
  mailed_code(login_of(name), since)
}

// Uses "Forgot your password?", once the ten minutes between mails have passed.
pub fn ask_for_link(name: Str) -> Text? {
  wait(11m, jumps: 1)
  since = checkpoint()
  anonymous().send(Server.reset.send_link("{name}@example.com"))
  wait(20s)
  if since.outgoing_calls("MAIL").is_empty() { none } else { mailed_code(name, since) }
}

// Returns false if the link is refused as expired.
pub fn accept(code: Str) -> Bool {
  anonymous().send(Server.reset.set_password(code, "a-password")) catch e {
    expect e.message == "This link has been used or has expired."
    return false
  }

  true
}

// Returns the code at the end of the link that starts the newest mail to them.
pub fn mailed_code(name: Str, since: Checkpoint) -> Text {
  to_them: Text = "MAIL {name.lower_ascii()}@example.com"
  expect becomes_true(20s, () => not since.outgoing_calls(to_them).is_empty())
  line = copy last_as_reply(since.outgoing_calls(to_them)).body.lines()[0]
  Text(line.cut('#').1 else line)
}
