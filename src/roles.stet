// Each account has one role, which is saved as its rank (`user.role`). A higher rank doesn't
// include a lower one's work, so `may` says what each is for.

pub type Role = officer | translator | editor | admin

// The gap is for roles that are added later, since a saved rank can't change its meaning.
pub table Role.rank(self) -> Int {
  :officer    => 0
  :translator => 1
  :editor     => 2
  :admin      => 5
}

pub table with_rank(rank: Int) -> Role {
  1    => :translator
  2    => :editor
  5    => :admin
  else => :officer
}

claim every role: Role { with_rank(role.rank()) == role }

// Everyone may draft, edit and comment. These are what only some roles may do.
pub type Duty = translate | publish | manage_people

pub table Role.may(self, duty: Duty) -> Bool {
  :admin      | _          => true
  :translator | :translate => true
  :editor     | :publish   => true
  _           | _          => false
}

// The rules and the mutations both ask `may`, so only these would notice a slip in it.
claim every role: Role { role.may(:translate) == (role is :translator | :admin) }
claim every role: Role { role.may(:publish) == (role is :editor | :admin) }

// Apart from an admin, nobody can take a notice from draft to the public page alone.
claim every role: Role {
  role is :admin or not (role.may(:translate) and role.may(:publish))
}
