// Who may do what. The operator gives each machine, proofreader and manager a token.

import error
import settings
import server/auth
import server/config
import server/http { SignedIn }
import server/verbs

// These are separate jobs and not ranks: a manager can't report a machine's work.
pub const machine_role = 1
pub const proofreader_role = 2
pub const manager_role = 3

pub type Tokens { machines: config.Tokens, proofreaders: config.Tokens, managers: config.Tokens }

pub fn tokens_from_env() -> Tokens {
  machines = config.tokens_from_env("MACHINE_TOKENS")
  proofreaders = config.tokens_from_env("PROOFREADER_TOKENS")
  managers = config.tokens_from_env("MANAGER_TOKENS")
  if overlap(machines, proofreaders)
      or overlap(machines, managers)
      or overlap(proofreaders, managers) {
    fail settings.invalid(
      "MACHINE_TOKENS, PROOFREADER_TOKENS and MANAGER_TOKENS",
      "can't share a name or a token",
    )
  }

  Tokens { machines, proofreaders, managers }
}

fn overlap(a: config.Tokens, b: config.Tokens) -> Bool {
  a.overlaps(b) or a.names().any(name => b.has(name))
}

pub fn sign_in(tokens: Tokens, request: http.SignInRequest) -> auth.SignIn<Text> {
  if auth.verify_token(request.bearer(), tokens.machines) is some(proof) {
    return auth.by_proof(proof, machine_role)
  }

  if auth.verify_token(request.bearer(), tokens.proofreaders) is some(proof) {
    return auth.by_proof(proof, proofreader_role)
  }

  auth.by_proof(auth.verify_token(request.bearer(), tokens.managers), manager_role)
}

pub check Machine { pub caller: SignedIn<Text> }

pub Machine is verbs.Caller<Text> {
  checks = ["machine"]
  fn admit(take by: SignedIn<Text>, _given: (), edit _tx: verbs.NoDatabase) -> Machine {
    if by.role != machine_role { fail error.forbidden("only a machine may do this") }
    Machine { caller: by }
  }
}

pub check Proofreader { pub caller: SignedIn<Text> }

pub Proofreader is verbs.Caller<Text> {
  checks = ["proofreader"]
  fn admit(take by: SignedIn<Text>, _given: (), edit _tx: verbs.NoDatabase) -> Proofreader {
    if by.role != proofreader_role { fail error.forbidden("only a proofreader may do this") }
    Proofreader { caller: by }
  }
}

// A proofreader or a manager.
pub check Person { pub caller: SignedIn<Text> }

pub Person is verbs.Caller<Text> {
  checks = ["person"]
  fn admit(take by: SignedIn<Text>, _given: (), edit _tx: verbs.NoDatabase) -> Person {
    if by.role != proofreader_role and by.role != manager_role {
      fail error.forbidden("only a proofreader or a manager may do this")
    }

    Person { caller: by }
  }
}

pub check Manager { pub caller: SignedIn<Text> }

pub Manager is verbs.Caller<Text> {
  checks = ["manager"]
  fn admit(take by: SignedIn<Text>, _given: (), edit _tx: verbs.NoDatabase) -> Manager {
    if by.role != manager_role { fail error.forbidden("only a manager may do this") }
    Manager { caller: by }
  }
}

// A change tests its own `tx.role` with this, though its route has already admitted the caller. The
// proofs of `State.rules` don't know that those two roles are the same.
pub fn permit(role: Int, needed: Int) {
  if role != needed { fail error.forbidden() }
}

pub fn may_withdraw_check(name: Str, role: Int, author: Str) -> Bool {
  // The rule in `State.rules` calls this too, so it wouldn't notice a slip here.
  claim if result {
    role != machine_role and (name == author or role == manager_role)
  }

  role == manager_role or (role == proofreader_role and name == author)
}
