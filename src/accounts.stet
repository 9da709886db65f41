// Accounts. Nobody signs up by themselves, since one person with two accounts would count as two
// independent sources.
import error
import json { Json }
import server/account { Password }
import server/http { Anyone, NoLimit, Request, Response, SignedIn, Staff }
import server/members
import server/verbs { Verbs }
import ./access { Role }
import ./paging { Page, Wanted }
import ./state { database }

pub fn add_routes(edit router: http.Router<Text>) {
  router.write("POST /logout", log_out)
  router.read("GET /members", list)
  router.write("PUT /members/:id/disabled", set_disabled)

  // These hash a password, so they get a longer time limit.
  router.with(members.slow, group => {
    group.write("POST /login", log_in)
    group.write("PUT /password", change_password)

    // Otherwise an idempotency key would be saved with a quick hash of the body and its password.
    group.with(http.Options { sensitive: true }, sensitive => {
      sensitive.write("POST /members", add)
      sensitive.write("PUT /members/:id/password", reset_password)
    })
  })
}

data MemberView is Json { id: Text, name: Text, role: Role, disabled: Bool }

fn view(member: members.Member) -> MemberView {
  MemberView {
    id: member.id,
    name: member.name,
    role: Role.of_rank(member.role),
    disabled: member.disabled,
  }
}

// server/members limits wrong guesses itself.
fn log_in(_: Anyone<NoLimit>, request: Request) -> Response {
  members.log_in(
    request,
    members.login_in(request, "name"),
    database,
    (_, member) => http.json_of(200, view(member)),
  )
}

fn log_out(caller: SignedIn<Text>, request: Request) -> Response {
  members.log_out(request, caller, database)
}

data PasswordChange is Json { password: Password, new_password: Password }

fn change_password(caller: SignedIn<Text>, request: Request, change: PasswordChange) -> Response {
  members.new_password(
    request,
    caller,
    change.password,
    change.new_password,
    database,
    (_, member) => { http.json_of(200, view(member)) },
  )
}

fn list(_: Staff<Text>, wanted: Wanted) -> Page<MemberView> {
  page = database.members().list(wanted.from, wanted.limit)
  Page { items: page.items.map(view), next: page.next }
}

data NewMember is Json { name: Text, password: Text, role: Role }

fn add(caller: Staff<Text>, request: Request, new: NewMember) -> Response {
  // Staff can only manage those below them, so they may not add someone whom they couldn't disable.
  if new.role.rank >= caller.role { fail error.forbidden(code: "outranked") }

  password = members.hash_password(new.password, database)
  database.write(request, caller, (_, tx) => {
    member = members.add_account(edit tx, new.name, password, database)
    members.set_role(edit tx, member.id, new.role.rank, members.as_staff(caller), database)
    http.json_of(201, MemberView { ..view(member.to_member()), role: new.role })
  })
}

data NewPassword is Json { password: Text }

fn reset_password(caller: Staff<Text>, request: Request, id: Str, new: NewPassword) -> Response {
  password = members.hash_password(new.password, database)
  database.write(request, caller, (_, tx) => {
    members.set_password(edit tx, id, password, members.as_staff(caller), database)
    http.empty(204)
  })
}

data Disabled is Json { disabled: Bool }

fn set_disabled(caller: Staff<Text>, request: Request, id: Str, new: Disabled) -> Response {
  database.write(request, caller, (_, tx) => {
    if new.disabled {
      members.disable(edit tx, id, members.as_staff(caller), database)
    } else {
      members.enable(edit tx, id, members.as_staff(caller), database)
    }

    http.empty(204)
  })
}
