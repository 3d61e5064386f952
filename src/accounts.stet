// Accounts, and logging in and out. Nobody signs up by themselves.
import error
import json { Json }
import server/account { Password }
import server/http { Anyone, Created, NoLimit, Reply, Request, Response, SignedIn, Staff }
import server/members { Member }
import server/verbs { Verbs }
import ./access { Role }
import ./state { database }

pub fn add_routes(edit router: http.Router<Text>) {
  router.write("POST /logout", log_out)
  router.read("GET /accounts", list)
  router.write("DELETE /accounts/:id", remove)

  // These hash a password, so they get a longer time limit.
  router.with(members.slow, group => {
    group.write("POST /login", log_in)
    group.write("POST /accounts", add)
    group.write("PUT /me/password", change_password)
  })
}

data AccountView is Json { id: Text, name: Text, role: Role }

fn view(member: Member) -> AccountView {
  role = Role.all.get(member.role) else panic("an account only gets its role from a Role")
  AccountView { id: member.id, name: member.name, role }
}

// server/members limits the rate of logins itself.
fn log_in(_: Anyone<NoLimit>, request: Request) -> Response {
  login = members.login_in(request, "name")
  members.log_in(request, login, database, (_, member) => http.json_of(200, view(member)))
}

fn log_out(caller: SignedIn<Text>, request: Request) -> Response {
  members.log_out(request, caller, database)
}

data PasswordChange is Json { old_password: Password, new_password: Password }

fn change_password(caller: SignedIn<Text>, request: Request, form: PasswordChange) -> Response {
  members.new_password(
    request,
    caller,
    form.old_password,
    form.new_password,
    database,
    (_, member) => http.json_of(200, view(member)),
  )
}

data AccountList is Json { accounts: List<AccountView> }

fn list(_: Staff<Text>) -> AccountList {
  AccountList { accounts: database.members().list().items.map(view) }
}

data NewAccount is Json { name: Text, password: Text, role: Role }

// Staff can give a role up to their own, but nobody can add an owner, who could never be removed.
fn add(caller: Staff<Text>, request: Request, form: NewAccount) -> Response {
  password = members.hash_password(form.password, database)
  database.write(request, caller, (_, tx) => {
    if form.role is :owner {
      fail error.forbidden("nobody can give that role", code: "outranked")
    }

    id = members.add_account(edit tx, form.name, password, database).id
    members.set_role(edit tx, id, Int(form.role), members.as_staff(caller), database)
    Created(AccountView { id, name: form.name, role: form.role }).respond()
  })
}

// Staff can remove someone whose role is below their own. That person's work stays.
fn remove(caller: Staff<Text>, request: Request, id: Str) -> Response {
  database.write(request, caller, (_, tx) => {
    members.remove_account(edit tx, id, members.as_staff(caller), database)
    http.empty(204)
  })
}
