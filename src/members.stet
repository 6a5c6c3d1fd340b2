// The marketplace knows who its members are, so it gets each one a key and passes that on to them.
import codec
import error
import json { Json }
import server/auth
import server/http { Body, Later, Request, Response, SignedIn, Staff }
import server/verbs { Verbs }
import ./access
import ./bodies { NoFields }
import ./history
import ./records
import ./state { Key, database }
import ./terms { Id, Side }

pub fn add_routes(edit router: http.Router<Text>) {
  router.write("POST /members/:member/key", issue_key)
  router.read("GET /me", show_self)
}

pub fn add_high_limit_routes(edit router: http.Router<Text>) {
  router.write("DELETE /members/:member/key", end_key)
}

data Issued is Json { member: Text }

// The member's earlier key stops working.
fn issue_key(
  caller: Staff<Text>,
  request: Request,
  member: Id,
  body: Body,
  fields: Later<NoFields>,
) -> Response {
  bodies.require_empty(body, fields)
  token = auth.new_token()
  response = database.write(request, caller, (state, _) => {
    state.keys.put(member, Key { hash: codec.hex(token.hash) })
    http.json_of(201, Issued { member })
  })

  response.with_token("token", token)
}

fn end_key(
  caller: Staff<Text>,
  request: Request,
  member: Id,
  body: Body,
  fields: Later<NoFields>,
) -> Response {
  bodies.require_empty(body, fields)
  database.write(request, caller, (state, tx) => {
    access.require_marketplace(tx)
    _ = error.found(state.keys.get(member))
    records.end_key(edit state, member)
    http.empty(204)
  })
}

data Profile { member: Text, purchases: Int, sales: Int, sits_as: Side? }
Profile is Json { writes_null = true }

fn show_self(caller: SignedIn<Text>) -> Profile {
  member = access.member(caller)
  record = history.experience(database.state().trades, member)
  Profile { member, purchases: record.purchases, sales: record.sales, sits_as: record.side }
}
