// Who is calling. Managers and developers send tokens that the server is started with.
import server/auth
import server/config
import server/http

pub const developer_role = 0
pub const manager_role = 1

pub type Manager = http.Staff<Text>

pub type People { managers: config.Tokens, developers: config.Tokens }

pub fn people_from_settings() -> People {
  People {
    managers: config.tokens_from_env("MANAGER_TOKENS"),
    developers: config.tokens_from_env("DEVELOPER_TOKENS"),
  }
}

pub fn sign_in(people: People, request: http.SignInRequest) -> auth.SignIn<Text> {
  if auth.verify_token(request.bearer(), people.managers) is some(proof) {
    return auth.by_proof(proof, manager_role)
  }

  auth.by_proof(auth.verify_token(request.bearer(), people.developers), developer_role)
}
