// Logging in, and the accounts that the owner manages. Nobody signs themselves up.
import error
import json { Json }
import server/account { Password }
import server/http { Anyone, Created, NoLimit, Reply, Request, Response, SignedIn }
import server/members
import server/verbs { Verbs }
import ./access { Owner, Role }
import ./paging { Wanted }
import ./state { database }

pub fn add_routes(edit router: http.Router<Text>) {
  router.write("POST /logout", log_out)
  router.read("GET /accounts", list)
  router.write("DELETE /accounts/:id", remove)

  // These hash a password, so they get a longer time limit.
  router.with(members.slow, group => {
    group.write("POST /login", log_in)
    group.write("POST /password", change_password)
    group.write("POST /accounts", add)
  })
}

// server/members limits the rate of logins itself.
fn log_in(_: Anyone<NoLimit>, request: Request) -> Response {
  members.log_in_by_name(request, database)
}

fn log_out(caller: SignedIn<Text>, request: Request) -> Response {
  members.log_out(request, caller, database)
}

data Passwords is Json { old_password: Password, new_password: Password }

fn change_password(caller: SignedIn<Text>, request: Request, sent: Passwords) -> Response {
  members.new_password(
    request,
    caller,
    sent.old_password,
    sent.new_password,
    database,
    (_, member) => member.to_response(),
  )
}

data Account is Json { id: Text, name: Text, role: Role }
data Accounts is Json { accounts: List<Account>, next: Text? }

fn list(_: Owner, wanted: Wanted) -> Accounts {
  page = database.members().list(wanted.from, wanted.limit)
  accounts = page.items.map(member => {
    Account { id: member.id, name: member.name, role: Role.of_rank(member.role) }
  })

  Accounts { accounts, next: page.next }
}

data NewAccount is Json { name: Text, password: Text, role: Role }

fn add(owner: Owner, request: Request, new: NewAccount) -> Response {
  // One owner can't remove another, so such an account could never be taken back.
  error.check(new.role != :owner, "An account can't be made an owner.")
  password = members.hash_password(new.password, database)
  database.write(request, owner, (_, tx) => {
    member = members.add_account(edit tx, new.name, password, database)
    members.set_role(edit tx, member.id, new.role.rank, members.as_staff(owner), database)
    Created(Account { id: member.id, name: member.name, role: new.role }).respond()
  })
}

fn remove(owner: Owner, request: Request, id: Str) -> Response {
  database.write(request, owner, (_, tx) => {
    members.remove_account(edit tx, id, members.as_staff(owner), database)
    http.empty(204)
  })
}
