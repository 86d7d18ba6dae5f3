// The types that a handler takes as its first parameter, and what each requires of a request.
part of access

// What an `admit` is given.
pub data Asked { request: http.Request }

// Any account may read. O lists the route's options, and a write takes none.
pub check Reader<O = NoOptions> { pub readonly id: Int }

pub Reader<O: Options> is verbs.Caller<Bearer> {
  checks = []
  may_write = false
  fn admit(take by: SignedIn<Bearer>, given: Asked, edit _tx: verbs.NoDatabase) -> Reader<O> {
    inputs.refuse_unknown<O>(given.request)
    Reader<O> { id: by.id.account_id }
  }
}

pub check Writer { pub readonly id: Int }

pub Writer is verbs.Caller<Bearer> {
  checks = ["writer"]
  fn admit(take by: SignedIn<Bearer>, given: Asked, edit tx: Tx) -> Writer {
    Writer { id: admit_to_write(by.id, given.request, edit tx, :writer) }
  }
}

pub check Reviewer { pub readonly id: Int }

pub Reviewer is verbs.Caller<Bearer> {
  checks = ["reviewer"]
  fn admit(take by: SignedIn<Bearer>, given: Asked, edit tx: Tx) -> Reviewer {
    Reviewer { id: admit_to_write(by.id, given.request, edit tx, :reviewer) }
  }
}

pub check Admin { pub readonly id: Int }

pub Admin is verbs.Caller<Bearer> {
  checks = ["admin"]
  fn admit(take by: SignedIn<Bearer>, given: Asked, edit tx: Tx) -> Admin {
    Admin { id: admit_to_write(by.id, given.request, edit tx, :admin) }
  }
}

// An administrator who is changing the account in the path, which stays locked until the commit.
pub check AccountAdmin { pub readonly target_id: Int }

pub data AskedOfAccount { request: http.Request, id: http.Later<Int> }

pub AccountAdmin is verbs.Caller<Bearer> {
  checks = ["admin"]
  fn admit(take by: SignedIn<Bearer>, given: AskedOfAccount, edit tx: Tx) -> AccountAdmin {
    // This is also asked before locking, so that nobody else can take another account's turn.
    require_may_write(read_roles(edit tx, by.id), :admin, given.request)
    target_id = given.id.read()
    if can_lock(edit tx) {
      require_may_write(lock_accounts(edit tx, by.id, target_id), :admin, given.request)
    }

    AccountAdmin { target_id }
  }
}

// ## Admitting a write

// Returns the caller's account id. Taking away their token or the role then waits for this request.
fn admit_to_write(caller: Bearer, request: http.Request, edit tx: Tx, role: Role) -> Int {
  roles = if can_lock(edit tx) {
    lock_accounts(edit tx, caller)
  } else {
    read_roles(edit tx, caller)
  }

  require_may_write(roles, role, request)
  caller.account_id
}

// Fails with 401 if the caller's token has ended since they signed in, with 403 if they don't hold
// the role, and then with 400 if they sent an option.
fn require_may_write(held: List<Role>?, needed: Role, request: http.Request) {
  roles = held else fail error.new(401, "sign in to do this")
  if not roles.has(needed) {
    fail error.forbidden("this needs the {needed} role", code: "wrong_role")
  }

  inputs.refuse_unknown<NoOptions>(request)
}

// Returns none if the caller's token has ended.
fn read_roles(edit tx: Tx, caller: Bearer) -> List<Role>? {
  tx.one<List<Role>>("select roles from {own_account(caller)}")
}
