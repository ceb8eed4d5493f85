// What becomes of an invitation when its sender is disabled or given a lower role.
import server/scenarios { TestClient, anonymous, checkpoint, kill, start, wait }
import ./account { address_of, mailed_code, signed_in }
import ./main { play }
import ./people { id_of, invited }
import ./reset
import ./roles { Role }
import ./team { race, set_disabled, set_up_team }

with scenarios

// Returns the code in the link that they're mailed.
fn invite(sender: TestClient, name: Str, role: Role = :negotiator) -> Text {
  since = checkpoint()
  sender.send(Server.people.invite(name, address_of(name), role))
  mailed_code(name, since)
}

// Returns whether the link worked.
fn accept(code: Str) -> Bool {
  anonymous().post_call(Server.reset.set_password(code, "a-password")).status() == 200
}

fn is_listed(staff: TestClient, name: Str) -> Bool {
  staff.send(Server.people.list()).any(person => person.email == address_of(name))
}

test "disabling someone ends the invitations that they sent, for good" {
  play(() => {
    (lee, admin, (gil, _)) = (set_up_team().lee, signed_in("admin"), invited("Gil", :admin))
    expect accept(invite(gil, "Hal"))
    (spare, cy) = (invite(gil, "Spare", :admin), invite(lee, "Cy"))
    kill()
    start([])
    set_disabled(admin, "Gil", true)
    expect not accept(spare) and not is_listed(admin, "Spare")

    wait(15m)  // Nobody is sent a second link sooner than this.
    since = checkpoint()
    anonymous().send(Server.reset.send_link(address_of("Spare")))
    wait(1m)
    expect since.outgoing_calls("MAIL").is_empty()
    expect signed_in("Hal").send(Server.account.me()).name == "Hal" and accept(cy)

    set_disabled(admin, "Gil", false)
    expect not accept(spare)
    afresh = invite(admin, "Spare")
    expect not accept(spare) and accept(afresh)
  })
}

test "a lower role ends the invitations that someone was the last to send, and a higher one none" {
  play(() => {
    (lee, admin, (gil, gil_id)) = (set_up_team().lee, signed_in("admin"), invited("Gil", :admin))
    (spare, _) = (invite(gil, "Spare", :admin), invite(gil, "Dee"))
    dee = invite(admin, "Dee")
    admin.send(Server.people.set_role(gil_id, :lawyer))
    expect not accept(spare) and not is_listed(admin, "Spare")
    expect accept(dee)

    cy = invite(lee, "Cy")
    admin.send(Server.people.set_role(id_of(admin, "Lee"), :admin))
    expect accept(cy)
  })
}

test "an invitation also ends if it has been given another role, or disabled" {
  play(() => {
    (admin, (lee, _)) = (signed_in("admin"), invited("Lee", :lawyer))
    (cy, _) = (invite(lee, "Cy"), invite(lee, "Dee"))
    admin.send(Server.people.set_role(id_of(admin, "Cy"), :admin))
    set_disabled(admin, "Dee", true)
    set_disabled(admin, "Lee", true)
    expect not accept(cy) and not is_listed(admin, "Cy") and not is_listed(admin, "Dee")
  })
}

test "an invitation that's sent as its sender is disabled or demoted doesn't outlast that" {
  play(() => {
    (admin, (gil, gil_id)) = (signed_in("admin"), invited("Gil", :admin))
    statuses = race(
      gil.new_call(Server.people.invite("Spare", address_of("Spare"), :admin)),
      if each(true, false) {
        admin.new_call(Server.people.set_disabled(gil_id, true))
      } else {
        admin.new_call(Server.people.set_role(gil_id, :lawyer))
      },
    )

    expect statuses[1] == 200 and not is_listed(admin, "Spare")
  })
}

// ## Generated steps

// At first Gil and Hal are admins, and Lee is a lawyer. Nobody changes the first admin's account.
type Sender = gil | hal | lee | admin
type Guest = cy | dee | eve

type Step =
  | invite(Sender, Guest, Role)
  | accept(Guest)
  | withdraw(Guest)
  | set_role(Sender, Role)
  | set_disabled(Sender, Bool)

data Account { role: Role, is_disabled: Bool = false }
data Sent { sender: Sender, role: Role, code: Text }

// A plain model of who may join. `accounts` are in Sender's order.
data Model {
  accounts: List<Account> = [
    Account { role: :admin },
    Account { role: :admin },
    Account { role: :lawyer },
    Account { role: :admin },
  ],
  waiting: Map<Guest, Sent> = Map(),
  joined: Set<Guest> = Set(),
  ended_codes: List<Text> = [],
}

fn Model.may_invite(self, sender: Sender, guest: Guest, role: Role) -> Bool {
  account = @accounts[Int(sender)]
  is_negotiator = role is :negotiator and @waiting.get(guest)?.role is none | some(:negotiator)
  not account.is_disabled
    and not @joined.has(guest)
    and (account.role is :admin or (account.role is :lawyer and is_negotiator))
}

fn Model.end(edit self, guest: Guest) {
  if @waiting.swap_remove(guest) is some(sent) { @ended_codes.push(sent.code) }
}

// Takes the step on the server, and in the model.
fn Model.take_step(edit self, step: Step, admin: TestClient) {
  before = copy @accounts
  match step {
    :invite(sender, guest, role) => if @may_invite(sender, guest, role) {
      @end(guest)
      @waiting[guest] = Sent {
        sender,
        role,
        code: invite(signed_in(sender.name), guest.name, role),
      }
    }
    :accept(guest) => if @waiting.swap_remove(guest) is some(sent) {
      expect accept(sent.code)
      @joined.add(guest)
    }
    :withdraw(guest) => if @waiting.has(guest) {
      admin.send(Server.people.withdraw(id_of(admin, guest.name)))
      @end(guest)
    }
    :set_role(:admin, _) | :set_disabled(:admin, _) => {}
    :set_role(sender, role) => {
      admin.send(Server.people.set_role(id_of(admin, sender.name), role))
      @accounts[Int(sender)].role = role
    }
    :set_disabled(sender, is_disabled) => {
      set_disabled(admin, sender.name, is_disabled)
      @accounts[Int(sender)].is_disabled = is_disabled
    }
  }

  // This goes by how the accounts have changed, whichever step did it.
  for guest in Guest.all {
    sender = @waiting.get(guest)?.sender else continue
    (was, now) = (before[Int(sender)], @accounts[Int(sender)])
    if now.is_disabled or Int(now.role) < Int(was.role) { @end(guest) }
  }
}

// Most steps would concern nobody without some invitations to begin with.
const first_invitations: List<Step> = [
  :invite(:gil, :cy, :admin), :invite(:hal, :dee, :lawyer), :invite(:lee, :eve, :negotiator),
]

test "an invitation works until it's replaced or withdrawn, or its sender is disabled or demoted" (
  steps: [Step; 20],
) {
  set_time_limit(5m)
  play(() => {
    _ = (invited("Gil", :admin), invited("Hal", :admin), invited("Lee", :lawyer))
    admin = signed_in("admin")
    var model = Model {}
    for step in first_invitations + steps {
      model.take_step(step, admin)
      for guest in Guest.all {
        expect is_listed(admin, guest.name) == (model.waiting.has(guest) or model.joined.has(guest))
      }
    }

    expect model.ended_codes.all(code => not accept(code))
    expect model.waiting.all((_, sent) => accept(sent.code))
  })
}
