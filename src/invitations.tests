// What becomes of an invitation when its sender stops being an admin.
import tasks
import server/scenarios { TestClient, anonymous, kill, start, wait }
import ./account
import ./helpers/accounts { accept, ask_for_link, id_of, joined, send_invitation, signed_in }
import ./main { play }
import ./people
import ./reset
import ./roles { Role }

with scenarios

fn names_in_people(admin: TestClient) -> List<Text> {
  admin.send(Server.people.list()).map(it => it.name)
}

test "a disabled admin's invitations end for good, and can be sent afresh" {
  play(() => {
    (admin, (ann, ann_id)) = (signed_in("admin"), joined("Ann", :admin))
    (spares, gwens) = (send_invitation(ann, "spare", :admin), send_invitation(ann, "gwen"))
    spares_second = ask_for_link("spare") else panic("an invitee can ask for another link")

    for is_disabled in [true, false] {
      admin.send(Server.people.set_disabled(ann_id, is_disabled))
      for code in [spares, spares_second, gwens] { expect not accept(code) }
      expect names_in_people(admin) == ["Admin", "Ann"]
      expect ask_for_link("spare") is none and ask_for_link("gwen") is none
    }

    afresh = send_invitation(admin, "gwen")
    expect not accept(gwens) and accept(afresh)
    expect signed_in("gwen").send(Server.account.me()).role is :officer
  })
}

test "a demotion ends just the unused invitations that the admin was the last to send" {
  play(() => {
    (admin, (ann, ann_id)) = (signed_in("admin"), joined("Ann", :admin))
    (gwens, _, ifans) =
      (send_invitation(ann, "gwen"), send_invitation(ann, "huw"), send_invitation(ann, "ifan"))
    expect accept(gwens)
    huws_newer = send_invitation(admin, "huw")
    wait(2s)
    kill()
    start([])

    role: Role = each(:editor, :admin)
    admin.send(Server.people.set_role(ann_id, role))
    expect signed_in("gwen").send(Server.account.me()).name == "gwen"
    expect accept(huws_newer)
    expect accept(ifans) == (role is :admin)
  })
}

test "an admin who invites just as they're removed leaves no invitation, unless it was accepted" {
  play(() => {
    (admin, (ann, ann_id)) = (signed_in("admin"), joined("Ann", :admin))
    gwens = send_invitation(ann, "gwen")
    removing = if each(true, false) {
      Server.people.set_disabled(ann_id, true)
    } else {
      Server.people.set_role(ann_id, :editor)
    }

    simulate(only: [], () => {
      replies = tasks.map_index(3, i => match i {
        0 => ann.post_call(Server.people.invite("spare", "spare@example.com", :admin))
        1 => admin.post_call(removing)
        else => anonymous().post_call(Server.reset.set_password(gwens, "a-password"))
      })

      expect replies[1].status() == 200
      expect names_in_people(admin)
        == if replies[2].status() == 200 { ["Admin", "Ann", "gwen"] } else { ["Admin", "Ann"] }
    })
  })
}

// ## Any run of changes to accounts

type Who = ann | bo | cy | di

type Change = invite(Role) | set_role(Role) | set_disabled(Bool) | withdraw

// `admin` picks one of those who are admins at that point.
type Step = change(admin: u8, Who, Change) | accept(Who) | restart

type Steps = List<Step> where it.size <= 12

// `sender` is none once they've accepted.
data Account { role: Role, is_disabled: Bool = false, sender: Text? = none, link: Text? = none }

fn Account.is_admin(self) -> Bool { @role is :admin and not @is_disabled and @sender is none }

// A plain model of NOTES.md, which makes each change on the server too.
data Model { accounts: Map<Text, Account>, links: List<Text> = [] }

fn Model.change(edit self, by: Str, name: Str, change: Change) {
  (admin, was) = (signed_in(by), copy @accounts.get(name))
  if change is :invite(role) {
    if was is some(account) and (account.sender is none or account.is_disabled) { return }
    link = send_invitation(admin, name, role)
    @accounts[name] = Account { role, sender: by, link }
    @links.push(link)
    return
  }

  if was is none or name == by { return }
  id = id_of(admin, name)
  match change {
    :set_role(role) => {
      admin.send(Server.people.set_role(id, role))
      @accounts[name].role = role
    }
    :set_disabled(is_disabled) => {
      admin.send(Server.people.set_disabled(id, is_disabled))
      @accounts[name].is_disabled = is_disabled
      if is_disabled { @accounts[name].link = none }
    }
    :withdraw if was?.sender is not none => {
      admin.send(Server.people.withdraw(id))
      @accounts.swap_remove(name)
    }
    else => {}
  }
}

fn Model.admins(self) -> List<Text> { @accounts.keys().filter(it => @accounts[it].is_admin()) }

fn compare_with_model(steps: [Step]) {
  var model = Model { accounts: Map() }
  for name in ["admin", "ann", "bo"] {
    if name != "admin" { _ = joined(name, :admin) }
    model.accounts[name] = Account { role: :admin }
  }

  for step in steps {
    match step {
      :change(pick, who, change) => {
        admins = model.admins()
        model.change(admins[pick % admins.size], who.name, change)
      }
      :accept(who) => if edit model.accounts.get(who.name) is some(account) {
        if account.link.take() is some(link) {
          expect accept(link)
          account.sender = none
        }
      }
      :restart => {
        wait(2s)
        kill()
        start([])
      }
    }

    // An invitation lasts only while its sender is an admin, however they came to stop being one.
    admins = model.admins()
    model.accounts.retain((_, it) => not (it.sender is some(sender) and not admins.has(sender)))
    listed = signed_in("admin").send(Server.people.list())
    expect listed
        .map(it => (it.email, it.role, it.is_disabled, it.is_invited))
        .sorted_by(it => it.0)
      == model.accounts
        .map((name, it) => ("{name}@example.com", it.role, it.is_disabled, it.sender is not none))
        .sorted_by(it => it.0)
  }

  for link in model.links {
    expect accept(link) == model.accounts.any((_, it) => it.link == link)
  }
}

// Ann has invited Cy, and Bo has invited Di. Few generated runs would get this far.
fn two_invitations(cys_role: Role, dis_role: Role) -> List<Step> {
  [:change(1, :cy, :invite(cys_role)), :change(2, :di, :invite(dis_role))]
}

test "after any changes to accounts, a link works only if its sender has been an admin throughout" (
  roles: (Role, Role),
  steps: Steps,
) {
  set_time_limit(2m)
  play(() => compare_with_model(two_invitations(roles.0, roles.1) + steps))
}

test "however an admin and their invitation are changed, its link works only if they've stayed an admin" {
  set_time_limit(2m)
  to_invitation: List<Step> = [
    :restart,
    :accept(:cy),
    :change(2, :cy, :invite(:editor)),
    :change(1, :di, :invite(:editor)),
    :change(2, :cy, :set_role(:editor)),
    :change(2, :cy, :set_disabled(true)),
    :change(2, :cy, :withdraw),
  ]

  to_admin = Role.all.map(it => Change.set_role(it)) + [:set_disabled(true), :set_disabled(false)]
  steps: List<Step> = [
    to_invitation[each(0..to_invitation.size)],
    :change(0, :ann, to_admin[each(0..to_admin.size)]),
    :change(0, :ann, :set_disabled(false)),
    :change(0, :ann, :set_role(:admin)),
  ]

  play(() => compare_with_model(two_invitations(:admin, :officer) + steps))
}
