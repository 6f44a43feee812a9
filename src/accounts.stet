// The team. Nobody joins by themselves: the admin or a coordinator adds each member.
import error
import json { Json }
import settings
import server/account { Password }
import server/http { Anyone, Created, NoLimit, Reply, Request, Response, SignedIn, Staff }
import server/members
import server/verbs { Verbs }
import ./state { database, State }

// server/members lets staff manage only those of a lower rank, and give no rank above their own.
// An admin who was added by ADMIN_NAME has a rank above all of these.
pub table Role | rank: Int {
  worker       | 0
  coordinator  | 1
  admin        | 2
}

pub Role is Json

// Logging in again would use up some of a day's signal, so a session outlasts a long trip.
pub const member_options = members.Options { lifetime: 24h * 365, idle_timeout: 24h * 90 }

// Adds the admin whom ADMIN_NAME names, unless it has named them before. They outrank everyone, so
// whoever runs the server can always have a member shut out.
pub fn add_admin_from_env() {
  team = database.members().list().items
  var highest = Role.admin.rank
  for member in team { highest = max(highest, member.role) }

  // In data from before admins had ranks, only the first is known to be from ADMIN_NAME.
  newest = team.first_where(member => member.role == highest)
  named = database.members().by_name(settings.text("ADMIN_NAME") else "")
  is_newest = named is some(member) and member.id == newest?.id

  // When the library adds nobody, it warns unless the name's owner has the rank that's asked for.
  rank = if is_newest { highest } else { highest + 1 }
  members.add_admin_from_env("ADMIN_NAME", "ADMIN_PASSWORD", database, rank)
}

pub fn add_routes(edit router: http.Router<Text>) {
  router.write("POST /logout", log_out)
  router.read("GET /members", list)
  router.write("DELETE /members/:id", remove)

  // These hash a password, so they get a longer time limit.
  router.with(members.slow, group => {
    group.write("POST /login", log_in)
    group.write("POST /members", add)
    group.write("PUT /members/:id/password", reset_password)
    group.write("PUT /me/password", change_password)
  })

  members.on_removed(edit router, database, State.remove_member)
}

// server/members limits the rate of this itself.
fn log_in(_: Anyone<NoLimit>, request: Request) -> Response {
  login = members.login_in(request, "name")
  members.log_in(request, login, database, (_, member) => http.json_of(200, view_of(member)))
}

fn log_out(caller: SignedIn<Text>, request: Request) -> Response {
  members.log_out(request, caller, database)
}

data MemberView is Json { id: Text, name: Text, role: Role }

fn view_of(member: members.Member) -> MemberView {
  role = Role.all.last_where(each => each.rank <= member.role) else panic("no rank is negative")
  MemberView { id: member.id, name: member.name, role }
}

data Team is Json { members: List<MemberView> }

fn list(_: Staff<Text>) -> Team {
  Team { members: database.members().list().items.map(view_of) }
}

data NewMember is Json { name: Text, password: Text, role: Role }

fn add(caller: Staff<Text>, request: Request, new: NewMember) -> Response {
  hash = members.hash_password(new.password, database)
  database.write(request, caller, (_, tx) => {
    if tx.role < Role.admin.rank and new.role is not :worker {
      fail error.forbidden("outranked", code: "outranked")
    }

    member = members.add_account(edit tx, new.name, hash, database)
    members.set_role(edit tx, member.id, new.role.rank, members.as_staff(caller), database)
    Created(MemberView { id: member.id, name: member.name, role: new.role }).respond()
  })
}

// Their posts stay on the board, since others may have replied to them.
fn remove(caller: Staff<Text>, request: Request, id: Str) -> Response {
  database.write(request, caller, (_, tx) => {
    members.remove_account(edit tx, id, members.as_staff(caller), database)
    http.empty(204)
  })
}

data PasswordReset is Json { password: Text }

fn reset_password(
  caller: Staff<Text>,
  request: Request,
  id: Str,
  reset: PasswordReset,
) -> Response {
  hash = members.hash_password(reset.password, database)
  database.write(request, caller, (_, tx) => {
    members.set_password(edit tx, id, hash, members.as_staff(caller), database)
    http.empty(204)
  })
}

data PasswordChange is Json { old_password: Password, password: Password }

fn change_password(caller: SignedIn<Text>, request: Request, change: PasswordChange) -> Response {
  members.new_password(
    request,
    caller,
    change.old_password,
    change.password,
    database,
    (_, member) => { http.json_of(200, view_of(member)) },
  )
}
