// Logging in, and the accounts that the elder gives to relatives. Nobody joins by themselves.
import error
import json { Json }
import server/account
import server/http { Anyone, Created, NoLimit, Reply, Request, Response, SignedIn, Staff }
import server/members { Member }
import server/verbs { Verbs }
import ../state { database }

pub fn add_routes(edit router: http.Router<Text>) {
  router.write("POST /logout", log_out)
  router.read("GET /relatives", list_relatives)
  router.write("DELETE /relatives/:id", remove_relative)

  // These hash a password, so they get a longer time limit.
  router.with(members.slow, group => {
    group.write("POST /login", log_in)
    group.write("POST /password", change_password)
    group.write("POST /relatives", add_relative)
  })
}

// server/members limits guessing itself.
fn log_in(_: Anyone<NoLimit>, request: Request) -> Response {
  members.log_in_by_name(request, database)
}

fn log_out(caller: SignedIn<Text>, request: Request) -> Response {
  members.log_out(request, caller, database)
}

data PasswordChange is Json { old_password: account.Password, password: account.Password }

fn change_password(caller: SignedIn<Text>, request: Request, change: PasswordChange) -> Response {
  members.new_password(
    request,
    caller,
    change.old_password,
    change.password,
    database,
    (_, member) => { member.to_response() },
  )
}

fn list_relatives(_: Staff<Text>) -> List<Member> { database.members().list().items }

data NewRelative is Json { name: Text, password: Text }

fn add_relative(elder: Staff<Text>, request: Request, new: NewRelative) -> Response {
  hash = members.hash_password(new.password, database)
  database.write(request, elder, (_, tx) => {
    Created(members.add_account(edit tx, new.name, hash, database).to_member()).respond()
  })
}

// An elder may remove another, so that a successor can close the account of the one before.
fn remove_relative(elder: Staff<Text>, request: Request, id: Str) -> Response {
  if id == elder.id {
    fail error.conflict("The elder can't remove their own account.", code: "is_self")
  }

  database.write(request, elder, (_, tx) => {
    members.remove_account(edit tx, id, members.allowed_by_app(), database)
    http.empty(204)
  })
}
