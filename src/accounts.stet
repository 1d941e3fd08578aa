// Accounts and sessions. Nobody signs up: a benefits officer adds each account.
import error
import json { Json }
import settings
import server/account { Password }
import server/http { Anyone, NoLimit, Request, Response, SignedIn, Staff }
import server/members
import server/rules
import server/saved_state { Tx }
import server/verbs { Verbs }
import ./policy { Name }
import ./state { database, officer_role }

// The admin outranks other officers, so that someone can remove one.
const admin_role = officer_role + 1

// Adds the admin from the environment if they're new, and makes every other admin an ordinary
// officer. No rank changes unless ADMIN_NAME names an admin.
pub fn appoint_admin() {
  members.add_admin_from_env("ADMIN_NAME", "ADMIN_PASSWORD", database, role: admin_role)
  name = settings.text("ADMIN_NAME") else return
  database.change(rules.no_caller(), (_, tx) => {
    admin = tx.members.by_name(name) else return
    if admin.role < admin_role { return }
    for other in tx.members.list().items {
      if other.role < admin_role or other.id == admin.id { continue }
      members.set_role(edit tx, other.id, officer_role, members.allowed_by_app(), database)
    }
  })
}

pub fn add_routes(edit router: http.Router<Text>) {
  router.write("POST /logout", log_out)
  router.write("DELETE /accounts/:name", remove_account)

  // These hash a password, so they get a longer time limit.
  router.with(members.slow, group => {
    group.write("POST /login", log_in)
    group.write("POST /password", change_password)
    group.write("POST /accounts", add_account)
    group.write("PUT /accounts/:name/password", reset_password)
  })
}

// server/members limits the rate of logins itself.
fn log_in(_: Anyone<NoLimit>, request: Request) -> Response {
  members.log_in_by_name(request, database)
}

fn log_out(caller: SignedIn<Text>, request: Request) -> Response {
  members.log_out(request, caller, database)
}

data PasswordChange is Json { old_password: Password, new_password: Password }

fn change_password(caller: SignedIn<Text>, request: Request, change: PasswordChange) -> Response {
  members.new_password(
    request,
    caller,
    change.old_password,
    change.new_password,
    database,
    (_, member) => member.to_response(),
  )
}

data NewAccount is Json { name: Name, password: Text, is_officer: Bool = false }
data AccountReply is Json { name: Text, is_officer: Bool }

fn add_account(officer: Staff<Text>, request: Request, new: NewAccount) -> Response {
  hash = members.hash_password(new.password, database)
  database.write(request, officer, (_, tx) => {
    member = members.add_account(edit tx, new.name, hash, database)
    if new.is_officer {
      members.set_role(edit tx, member.id, officer_role, members.as_staff(officer), database)
    }

    http.json_of(201, AccountReply { name: new.name, is_officer: new.is_officer })
  })
}

data PasswordReset is Json { password: Text }

fn reset_password(
  officer: Staff<Text>,
  request: Request,
  name: Str,
  reset: PasswordReset,
) -> Response {
  hash = members.hash_password(reset.password, database)
  database.write(request, officer, (_, tx) => {
    members.set_password(edit tx, member_id(tx, name), hash, members.as_staff(officer), database)
    http.empty(204)
  })
}

fn remove_account(officer: Staff<Text>, request: Request, name: Str) -> Response {
  database.write(request, officer, (state, tx) => {
    members.remove_account(edit tx, member_id(tx, name), members.as_staff(officer), database)
    state.remove_person(name.lower_ascii())
    http.empty(204)
  })
}

// ADMIN_NAME needn't be a Name, so an account is also found by its exact spelling.
pub fn member_id(tx: Tx, name: Str) -> Text {
  member = error.found(tx.members.by_name(name))
  if member.name != name and Name.of(name) is none { fail error.not_found() }
  member.id
}
