// The routes for the studio's people and their tokens.
import codec
import error
import json { Json }
import server/auth
import server/http { Request, Response, SignedIn }
import server/verbs { Verbs }
import ./access
import ./state { database, Person, Role }
import ./tags { Tag }

pub fn add_routes(edit router: http.Router<Text>) { router.write("POST /people", add) }

data NewPerson is Json { name: Tag, role: Role }
data PersonReply is Json { name: Tag, role: Role, has_token: Bool }

fn reply_for(name: Tag, person: Person) -> PersonReply {
  PersonReply { name, role: person.role, has_token: person.token_hash is not none }
}

fn add(caller: SignedIn<Text>, request: Request, new: NewPerson) -> Response {
  token = auth.new_token()
  response = database.write(request, caller, (state, tx) => {
    access.require_admin(tx)
    if state.people.has(new.name) {
      fail error.conflict("that name is taken", code: "name_taken")
    }

    person = Person { role: new.role, token_hash: codec.hex(token.hash) }
    state.people.insert(new.name, person)
    http.json_of(201, reply_for(new.name, person))
  })

  response.with_token("token", token)
}
