// The accounts of the yard's own people. Nobody can sign themselves up.
import error
import json { Json }
import server/account
import server/http { Anyone, Created, NoLimit, Reply, Request, Response, SignedIn, Staff }
import server/members
import server/verbs { Verbs }
import ./state { database, manager_role }

// The owner is a manager who can also add and dismiss other managers.
const owner_role = 2

// A person can only be dismissed from a higher role, so each new owner's is above all that there
// are. That lets them shut out an owner whose password was lost or stolen.
pub fn role_for_new_owner() -> Int {
  highest = database.members().list().items.map(member => member.role).max() else 0
  max(owner_role, highest + 1)
}

pub fn add_routes(edit router: http.Router<Text>) {
  router.write("POST /logout", log_out)
  router.read("GET /people", list_people)
  router.write("DELETE /people/:id", dismiss)

  // These hash a password, so they get a longer time limit.
  router.with(members.slow, group => {
    group.write("POST /login", log_in)
    group.write("POST /password", change_password)

    // This one reads its password as plain text, so the library has to be told to keep none of it.
    group.with(http.Options { sensitive: true }, inner => inner.write("POST /people", add_person))
  })
}

// server/members limits this route itself.
fn log_in(_: Anyone<NoLimit>, request: Request) -> Response {
  members.log_in_by_name(request, database)
}

fn log_out(caller: SignedIn<Text>, request: Request) -> Response {
  members.log_out(request, caller, database)
}

data PasswordChange is Json { old_password: account.Password, new_password: account.Password }

fn change_password(caller: SignedIn<Text>, request: Request, change: PasswordChange) -> Response {
  PasswordChange { old_password, new_password } = change
  members.new_password(request, caller, old_password, new_password, database, (_, member) => {
    http.json_of(200, person_view(member))
  })
}

data PersonView is Json { id: Text, name: Text, is_manager: Bool, is_dismissed: Bool }

fn person_view(member: members.Member) -> PersonView {
  PersonView {
    id: member.id,
    name: member.name,
    is_manager: member.role >= manager_role,
    is_dismissed: member.disabled,
  }
}

data People is Json { items: List<PersonView> }

fn list_people(_: SignedIn<Text>) -> People {
  People { items: database.members().list().items.map(person_view) }
}

data NewPerson is Json { name: Text, password: Text, is_manager: Bool = false }

fn add_person(caller: Staff<Text>, request: Request, new: NewPerson) -> Response {
  if new.is_manager and caller.role < owner_role {
    fail error.forbidden("only the owner can add a manager")
  }

  hash = members.hash_password(new.password, database)
  database.write(request, caller, (_, tx) => {
    id = members.add_account(edit tx, new.name, hash, database).id
    if new.is_manager {
      members.set_role(edit tx, id, manager_role, members.as_staff(caller), database)
    }

    Created(person_view(tx.members.get(id) else panic("they've just been added"))).respond()
  })
}

// The account is kept, since the records name who made them.
fn dismiss(caller: Staff<Text>, request: Request, id: Str) -> Response {
  database.write(request, caller, (_, tx) => {
    members.disable(edit tx, id, members.as_staff(caller), database)
    http.empty(204)
  })
}
