// Who is calling, and what they may change. Everyone who is signed in may read everything.
import codec
import error
import server/auth
import server/config
import server/http
import server/saved_state { Tx }
import ./state { admin_id, database, Role, State }

// The library's ranks aren't used. A person's role is looked up inside each change.
const rank = 0

pub fn sign_in(admin_token: config.Tokens, request: http.SignInRequest) -> auth.SignIn<Text> {
  admin = auth.verify_token(request.bearer(), admin_token)
  if admin is not none { return auth.by_proof(admin, rank) }

  auth.by_hash(request.bearer(), hash => {
    (name, _) =
      database.state().people.find(it => it.token_hash, codec.hex(hash)) else return :unknown
    :found(name, rank)
  })
}

pub fn require_admin(tx: Tx) {
  if tx.user_id != admin_id {
    fail error.forbidden("only the admin may do this", code: "wrong_role")
  }
}

pub type Action = schedule | log_frames | plan_retakes | approve

table may(role: Role, action: Action) -> Bool {
  :coordinator             | :schedule     => true
  :animator                | :log_frames   => true
  :supervisor              | :approve      => true
  :animator or :supervisor | :plan_retakes => true
  _                        | _             => false
}

pub fn permit(state: State, tx: Tx, action: Action) {
  if not (state.role_of(tx.user_id) is some(role) and may(role, action)) {
    fail error.forbidden("your role may not do this", code: "wrong_role")
  }
}
