// Managers invite people and remove each other, on both the server and a plain model. The first
// manager is left alone, so that someone can always read People.
import server/scenarios { TestClient, kill, start }
import ./main { play }
import ./people
import ./roles { Role }
import ./helpers/accounts { id_of, invited, link_works, send_invitation, signed_in }

with scenarios

// Dee and Eve begin as managers, who have invited Max and Sue.
type Someone = dee | eve | max | sue

type Step =
  | send(sender: Someone?, to: Someone, role: Role)  // The first manager is none.
  | accept(Someone)
  | give_role(Someone, Role)
  | set_disabled(Someone, Bool)
  | withdraw(Someone)
  | crash

type Steps = List<Step> where it.size <= 10

data Account {
  role: Role,
  sender: Someone? = none,
  is_invited: Bool = false,
  is_disabled: Bool = false,
}

fn Account.can_invite(self) -> Bool { @role == :manager and not @is_invited and not @is_disabled }

// `links` has the ones that should work, and `sent` has all that were ever mailed.
data Model { accounts: Map<Someone, Account>, links: Map<Someone, Text>, sent: List<Text> }

fn Model.send(edit self, sender: Someone?, to: Someone, role: Role) {
  if sender is some(it) and @accounts.get(it)?.can_invite() != true { return }
  if @accounts.get(to) is some(it) and (it.is_disabled or not it.is_invited) { return }
  code = send_invitation(signed_in(sender?.name else "manager"), to.name, role)
  @accounts[to] = Account { role, sender, is_invited: true }
  @links[to] = code
  @sent.push(code)
}

fn Model.apply(edit self, manager: TestClient, step: Step) {
  match step {
    :send(sender, to, role) => @send(sender, to, role)
    :accept(who) => if @links.swap_remove(who) is some(code) {
      expect link_works(code)
      @accounts[who].is_invited = false
    }
    :give_role(who, role) => if @accounts.has(who) {
      manager.send(Server.people.set_role(id_of(manager, who.name), role))
      @accounts[who].role = role
    }
    :set_disabled(who, is_disabled) => if @accounts.has(who) {
      manager.send(Server.people.set_disabled(id_of(manager, who.name), is_disabled))
      @accounts[who].is_disabled = is_disabled
      if is_disabled { _ = @links.swap_remove(who) }
    }
    :withdraw(who) => if @accounts.get(who)?.is_invited == true {
      manager.send(Server.people.withdraw(id_of(manager, who.name)))
      _ = @accounts.swap_remove(who)
    }
    :crash => {
      kill()
      start([])
    }
  }

  // Whatever the step was, nobody is left waiting on the word of someone who can't invite them.
  for who in Someone.all {
    account = @accounts.get(who) else continue
    if account.is_invited
        and account.sender is some(sender)
        and not @accounts[sender].can_invite() {
      _ = @accounts.swap_remove(who)
    }
  }

  @links.retain((who, _) => @accounts.has(who))
}

fn Model.compare(self, manager: TestClient) {
  everyone = manager.send(Server.people.list())
  expect everyone.size == @accounts.size + 1
  for who, account in @accounts {
    person = everyone.first_where(it => it.name == who.name) else panic("{who.name} isn't listed")
    expect (person.role, person.is_invited, person.is_disabled)
      == (account.role, account.is_invited, account.is_disabled)
    expect person.invited_by == (account.sender?.name else "Manager")
  }
}

test "an invitation works for just as long as whoever sent it last stays a manager" (steps: Steps) {
  set_time_limit(5m)
  play(() => {
    manager = signed_in("manager")
    var model = Model { accounts: Map(), links: Map(), sent: [] }
    for (sender, to) in [(Someone.dee, Someone.max), (Someone.eve, Someone.sue)] {
      _ = invited(sender.name, :manager)
      model.accounts[sender] = Account { role: :manager }
      model.send(sender, to, if to == :max { :manager } else { :staff })
    }

    for step in steps {
      model.apply(manager, step)
      model.compare(manager)
    }

    for code in model.sent { expect link_works(code) == model.links.values().has(code) }
  })
}
