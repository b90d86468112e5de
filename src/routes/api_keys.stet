// Signing in, and the keys that admins issue to people and buoys.
import codec
import error
import json { Json }
import server/auth
import server/config
import server/http { Request, Response }
import server/verbs { Verbs }
import ../access { Admin, Role }
import ../names { Name }
import ./wire { Listing, Paging }
import ../state { ApiKey, database }

pub fn add_routes(edit router: http.Router<Text>) {
  router.write("POST /keys", issue)
  router.read("GET /keys", list)
  router.write("DELETE /keys/:id", revoke)
}

pub fn sign_in(admins: config.Tokens, request: http.SignInRequest) -> auth.SignIn<Text> {
  if auth.verify_token(request.bearer(), admins) is some(proof) {
    return auth.by_proof(proof, Role.admin.code)
  }

  auth.by_hash(request.bearer(), hash => {
    key = database.state().keys.get(codec.hex(hash)) else return :unknown
    :found(key.role.caller_id(key.holder), key.role.code)
  })
}

data NewKey is Json { holder: Name, role: Role }
data KeyView is Json { id: Text, holder: Text, role: Role }

fn issue(admin: Admin, request: Request, new: NewKey) -> Response {
  if new.role is :admin {
    fail wire.invalid("role", "can't be admin, which ADMIN_TOKENS grants")
  }

  token = auth.new_token()
  id = codec.hex(token.hash)
  database.write(request, admin.caller, (state, _) => {
    state.keys.insert(id, ApiKey { holder: new.holder, role: new.role })
    http.json_of(201, KeyView { id, holder: new.holder, role: new.role }).with_token("key", token)
  })
}

fn list(_: Admin, request: Request, paging: Paging) -> Listing<KeyView> {
  wire.refuse_unknown_names(request, paging)
  database.read(request, state => {
    wire.page(request, state.keys.all(), paging, (id, key) => {
      KeyView { id, holder: key.holder, role: key.role }
    })
  })
}

fn revoke(admin: Admin, request: Request, id: Str) -> Response {
  database.write(request, admin.caller, (state, tx) => {
    if not state.keys.has(id) { fail error.not_found() }
    tx.allow_when_full()
    state.keys.remove(id)
    http.empty(204)
  })
}
