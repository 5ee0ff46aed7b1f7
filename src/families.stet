// The routes for a family and its members.
import json { Json }
import server/http { Created, Reply, Request, Response, SignedIn }
import server/private_rows { Private }
import server/verbs { Verbs }
import ./state { database, Family, Name }

pub fn add_routes(edit router: http.Router<Text>) { router.write("POST /families", create) }

data NewFamily is Json { name: Name }
data FamilyView is Json { id: Text, name: Text }

fn create(caller: SignedIn<Text>, request: Request, new: NewFamily) -> Response {
  database.write(request, caller, (state, tx) => {
    id = tx.new_id()
    state.families.insert(id, Private(id, Family { name: new.name }))
    Created(FamilyView { id, name: new.name }).respond()
  })
}
