// Compares the server with a plain model of who may manage whom, over generated histories.
import server/scenarios { Reply, TestClient, hour, move_clock }
import ./accounts { Role }
import ./scenes {
  add_member, ask, id_of, is_outranked, log_in_as, remove_member, send_login, set_password,
  warnings_at_restart, with_server,
}

data Account {
  name: Text,
  role: Role,
  is_from_admin_name: Bool,
  joined: Size,  // how many accounts were made before this one
  id: Text,
  phone: TestClient,
}

fn Account.outranks(self, other: Account) -> Bool {
  if @role != other.role { return @role is :admin or other.role is :worker }
  @is_from_admin_name and (not other.is_from_admin_name or other.joined < @joined)
}

table may_add(by: Role, new: Role) -> Bool {
  :admin       | _       => true
  :coordinator | :worker => true
  _            | _       => false
}

// Each number picks one of the members that there are by then. In `restart_with_used_name`, it
// picks one of the names that ADMIN_NAME has had.
type Step =
  | add(by: u8, role: Role)
  | remove(by: u8, whom: u8)
  | restart_with_new_name
  | restart_with_used_name(u8)

type Steps = List<Step> where it.size <= 8

data Team { members: List<Account> = [], removed: List<Account> = [] }

fn Team.account_count(self) -> Size { @members.size + @removed.size }

fn Team.pick(self, number: u8) -> Account { @members[Int(number) % @members.size] }

fn Team.record(edit self, name: Str, role: Role, is_from_admin_name: Bool = false) {
  (id, phone) = (id_of(name), log_in_as(name))
  @members.push(Account { name, role, is_from_admin_name, joined: @account_count(), id, phone })
}

fn expect_refused(caller: Account, reply: Reply) {
  expect reply.status() == 403 and is_outranked(reply) == (caller.role is not :worker)
}

// That's worth a warning, unless it names the newest admin from ADMIN_NAME.
fn Team.restart_adding_nobody(self, named: Account) {
  is_newest = @members.last_where(member => member.is_from_admin_name)?.id == named.id
  expect warnings_at_restart(named.name) == if is_newest { 0 } else { 1 }
}

fn Team.take_step(edit self, step: Step) {
  new_name: Text = "member{@account_count()}"
  match step {
    :add(by, role) => {
      caller = @pick(by)
      reply = add_member(caller.phone, new_name, role.name)
      if not may_add(caller.role, role) { return expect_refused(caller, reply) }
      expect reply.status() == 201
      @record(new_name, role)
    }
    :remove(by, whom) => {
      (caller, target) = (@pick(by), @pick(whom))
      reply = remove_member(caller.phone, target.id)
      if not caller.outranks(target) { return expect_refused(caller, reply) }
      expect reply.status() == 204
      @members.retain(member => member.id != target.id)
      @removed.push(target)
    }
    :restart_with_new_name => {
      expect warnings_at_restart(new_name) == 0
      @record(new_name, :admin, is_from_admin_name: true)
    }
    :restart_with_used_name(number) => {
      used = (@members + @removed).filter(account => account.is_from_admin_name)
      @restart_adding_nobody(used[Int(number) % used.size])
    }
  }
}

fn Team.check_who_gets_in(self) {
  move_clock(hour)  // Refused logins would slow down the next ones.
  for member in @members {
    expect ask(member.phone, 250).status() == 200
    expect send_login(member.name, "{member.name} password").text_at("role") == member.role.name
    if member.role is not :worker {
      expect member.phone.get("/members").int_at("members.size") == @members.size
    }
  }

  for gone in @removed {
    expect ask(gone.phone, 250).status() == 401
    expect send_login(gone.name, "{gone.name} password").status() == 401
  }
}

// Has each member try to reset each member's password, and to remove those whom they don't outrank.
fn Team.check_every_pair(self) {
  for caller in @members {
    move_clock(hour)
    phone = log_in_as(caller.name)
    for target in @members {
      reply = set_password(phone, target.id, "{target.name} password")
      if caller.outranks(target) {
        expect reply.status() == 204 and ask(target.phone, 250).status() == 401
      } else {
        expect_refused(caller, reply)
        expect_refused(caller, remove_member(phone, target.id))
      }
    }
  }
}

test "staff manage just those whom they outrank, and the removed stay out" (steps: Steps)
    with scenarios {
  set_time_limit(5m)
  with_server(() => {
    var team = Team {}
    team.record("sita", :admin, is_from_admin_name: true)
    for role in Role.all { team.take_step(:add(0, role)) }

    for step in steps {
      team.take_step(step)
      team.check_who_gets_in()
    }

    for member in team.members { team.restart_adding_nobody(member) }
    for by in 0..team.members.size {
      for role in Role.all { team.take_step(:add(u8(by), role)) }
    }

    team.check_who_gets_in()
    team.check_every_pair()
  })
}
