// Signing in, and the keys that admins issue to people and buoys.
import codec
import error
import json { Json }
import server/auth
import server/config
import server/http { Request, Response }
import server/verbs { Verbs }
import ../access { Admin, Role }
import ../names { Name }
import ../state { ApiKey, database }

pub fn add_routes(edit router: http.Router<Text>) { router.write("POST /keys", issue) }

pub fn sign_in(admins: config.Tokens, request: http.SignInRequest) -> auth.SignIn<Text> {
  if auth.verify_token(request.bearer(), admins) is some(proof) {
    return auth.by_proof(proof, Role.admin.code)
  }

  auth.by_hash(request.bearer(), hash => {
    key = database.state().keys.get(codec.hex(hash)) else return :unknown
    :found(key.role.caller_id(key.holder), key.role.code)
  })
}

data NewKey is Json { holder: Name, role: Role }
data KeyView is Json { id: Text, holder: Text, role: Role }

fn issue(admin: Admin, request: Request, new: NewKey) -> Response {
  if new.role is :admin {
    fail error.with_field(error.bad_request("can't be admin, which ADMIN_TOKENS grants"), "role")
  }

  token = auth.new_token()
  id = codec.hex(token.hash)
  database.write(request, admin.caller, (state, _) => {
    state.keys.insert(id, ApiKey { holder: new.holder, role: new.role })
    http.json_of(201, KeyView { id, holder: new.holder, role: new.role }).with_token("key", token)
  })
}
