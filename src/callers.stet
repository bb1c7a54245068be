// Who may call: pans, the lab and supervisors. Each has a bearer token from a setting.
import error
import server/auth
import server/config
import server/http { SignedIn }
import server/saved_state { Tx }
import server/verbs

// These aren't ranks. A supervisor can't grade a batch, and the lab can't post readings.
pub const pan_role = 1
pub const lab_role = 2
pub const supervisor_role = 3

pub type Tokens { pans: config.Tokens, lab: config.Tokens, supervisors: config.Tokens }

pub fn tokens_from_env() -> Tokens {
  Tokens {
    pans: config.tokens_from_env("PAN_TOKENS"),
    lab: config.tokens_from_env("LAB_TOKENS"),
    supervisors: config.tokens_from_env("SUPERVISOR_TOKENS"),
  }
}

// A pan's id is the name beside its token, which is also the name that reports show.
pub fn sign_in(tokens: Tokens, request: http.SignInRequest) -> auth.SignIn<Text> {
  for (listed, role) in [
    (tokens.pans, pan_role),
    (tokens.lab, lab_role),
    (tokens.supervisors, supervisor_role),
  ] {
    if auth.verify_token(request.bearer(), listed) is some(proof) {
      return auth.by_proof(proof, role)
    }
  }

  :unknown
}

pub check InRole<wanted> { pub caller: SignedIn<Text> }
pub type Pan = InRole<pan_role>
pub type Lab = InRole<lab_role>
pub type Supervisor = InRole<supervisor_role>

pub InRole<wanted> is verbs.Caller<Text> {
  checks = ["role {wanted}"]
  fn admit(take by: SignedIn<Text>, _given: (), edit _tx: verbs.NoDatabase) -> InRole<wanted> {
    if by.role != wanted { fail error.forbidden() }
    InRole { caller: by }
  }
}

// A route has already refused other roles, but the proofs of `State.rules` only see what's tested
// inside the change.
pub fn require_role(tx: Tx, role: Int) {
  if tx.role != role { fail error.forbidden() }
}
