// Who is calling. Managers and developers send tokens that the server is started with, and
// each phone sends the key that it was registered with.
import codec
import server/auth
import server/config
import server/http
import server/saved_state { Tx }
import ./queue { Job }
import ./state { database }

pub const developer_role = 0
pub const manager_role = 1

pub type Manager = http.Staff<Text>
pub type Person = http.SignedIn<Text>

// A phone's key works only on routes with these options, and people's tokens only on the others.
pub const phones_only: http.Options = http.Options { caller_kinds: ["phone"] }

pub type PhoneCaller = http.SignedIn<Text>

// Whether the change is made by the phone that has this name.
pub fn is_phone(tx: Tx, name: Str) -> Bool { tx.user_id.strip_prefix("phone:") == name }

pub fn phone_name(tx: Tx) -> Text {
  tx.user_id.strip_prefix("phone:") else panic("only a phone reaches a `phones_only` route")
}

pub fn is_manager(tx: Tx) -> Bool { tx.role >= manager_role }
pub fn may_cancel(tx: Tx, job: Job) -> Bool { job.owner == tx.user_id or is_manager(tx) }

pub type People { managers: config.Tokens, developers: config.Tokens }

pub fn people_from_settings() -> People {
  People {
    managers: config.tokens_from_env("MANAGER_TOKENS"),
    developers: config.tokens_from_env("DEVELOPER_TOKENS"),
  }
}

pub fn sign_in(people: People, request: http.SignInRequest) -> auth.SignIn<Text> {
  if auth.verify_token(request.bearer(), people.managers) is some(proof) {
    return auth.by_proof(proof, manager_role)
  }

  if auth.verify_token(request.bearer(), people.developers) is some(proof) {
    return auth.by_proof(proof, developer_role)
  }

  phone = auth.by_hash(request.bearer(), hash => {
    name = database.state().phone_with_key(codec.hex(hash)) else return :unknown
    :found("phone:{name}", 0)
  })

  auth.restrict_to_routes_of_kind("phone", phone)
}
