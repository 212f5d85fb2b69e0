// Staff accounts. Nobody can sign up by themselves.
import json { Json }
import server/account { Password }
import server/http { Anyone, NoLimit, Request, Response, SignedIn }
import server/members { Member }
import server/verbs { Verbs }
import ./roles { Manager, Role }
import ./state { database }

pub fn add_routes(edit router: http.Router<Text>) {
  router.write("POST /logout", log_out)
  router.read("GET /staff", list)
  router.write("DELETE /staff/:id", disable)

  // These hash a password, so they get a longer time limit.
  router.with(members.slow, group => {
    group.write("POST /login", log_in)
    group.write("PUT /password", change_password)
    group.write("POST /staff", add)
  })
}

// server/members limits the rate of logins itself.
fn log_in(_: Anyone<NoLimit>, request: Request) -> Response {
  members.log_in_by_name(request, database)
}

fn log_out(caller: SignedIn<Text>, request: Request) -> Response {
  members.log_out(request, caller, database)
}

data Account is Json { id: Text, name: Text, role: Role, disabled: Bool = false }

fn Account.new(member: Member) -> Account {
  Account {
    id: member.id,
    name: member.name,
    role: Role.of_rank(member.role),
    disabled: member.disabled,
  }
}

data PasswordChange is Json { old_password: Password, new_password: Password }

fn change_password(caller: SignedIn<Text>, request: Request, change: PasswordChange) -> Response {
  members.new_password(
    request,
    caller,
    change.old_password,
    change.new_password,
    database,
    (_, member) => { http.json_of(200, Account(member)) },
  )
}

data NewAccount is Json { name: Text, password: Text, role: Role }

fn add(caller: Manager, request: Request, new: NewAccount) -> Response {
  hash = members.hash_password(new.password, database)
  database.write(request, caller, (_, tx) => {
    member = members.add_account(edit tx, new.name, hash, database)
    members.set_role(edit tx, member.id, new.role.rank, members.as_staff(caller), database)
    http.json_of(201, Account { id: member.id, name: member.name, role: new.role })
  })
}

data AccountList is Json { staff: List<Account> }

fn list(_: Manager) -> AccountList {
  AccountList { staff: database.members().list().items.map(member => Account(member)) }
}

// A leaver's account is kept, so that their name still shows beside what they did.
fn disable(caller: Manager, request: Request, id: Str) -> Response {
  database.write(request, caller, (_, tx) => {
    members.disable(edit tx, id, members.as_staff(caller), database)
    http.empty(204)
  })
}
