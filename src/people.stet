// The routes for the studio's people and their tokens.
import codec
import error
import json { Json }
import server/auth
import server/http { Request, Response, SignedIn }
import server/verbs { Verbs }
import ./access
import ./pages { Page, Wanted }
import ./state { database, Person, Role }
import ./tags { Tag }

pub fn add_routes(edit router: http.Router<Text>) {
  router.read("GET /people", list)
  router.write("POST /people", add)
  router.write("POST /people/:name/token", replace_token)
  router.write("DELETE /people/:name/token", revoke_token)
}

data NewPerson is Json { name: Tag, role: Role }
data PersonReply is Json { name: Tag, role: Role, has_token: Bool }

fn reply_for(name: Tag, person: Person) -> PersonReply {
  PersonReply { name, role: person.role, has_token: person.token_hash is not none }
}

pub proof fn reply_keeps_token_secret(name: Tag, role: Role, one: Text, other: Text) {
  claim reply_for(name, Person { role, token_hash: one })
    == reply_for(name, Person { role, token_hash: other })
}

fn list(_: SignedIn<Text>, request: Request, wanted: Wanted) -> Page<PersonReply> {
  database.read(request, state => {
    Page(
      state.people.all()
        .page(wanted.cursor, wanted.limit, (name, person) => reply_for(name, person))
    )
  })
}

fn add(caller: SignedIn<Text>, request: Request, new: NewPerson) -> Response {
  token = auth.new_token()
  response = database.write(request, caller, (state, tx) => {
    access.require_admin(tx)
    if state.people.has(new.name) {
      fail error.conflict("that name is taken", code: "name_taken")
    }

    person = Person { role: new.role, token_hash: codec.hex(token.hash) }
    state.people.insert(new.name, person)
    http.json_of(201, reply_for(new.name, person))
  })

  response.with_token("token", token)
}

fn replace_token(caller: SignedIn<Text>, request: Request, name: Tag) -> Response {
  token = auth.new_token()
  response = database.write(request, caller, (state, tx) => {
    access.require_admin(tx)
    person = Person { ..error.found(state.people.get(name)), token_hash: codec.hex(token.hash) }
    state.people.put(name, person)
    http.json_of(201, reply_for(name, person))
  })

  response.with_token("token", token)
}

// The person stays, so that their name on old work never comes to mean someone else.
fn revoke_token(caller: SignedIn<Text>, request: Request, name: Tag) -> Response {
  database.write(request, caller, (state, tx) => {
    access.require_admin(tx)
    tx.allow_when_full()
    state.people.put(name, Person { ..error.found(state.people.get(name)), token_hash: none })
    http.empty(204)
  })
}
