// Finds the account that a token belongs to. This is before the request's transaction, so a write
// looks at the token again as it's admitted.
part of access

// The first migration adds this administrator, who signs in with ADMIN_TOKEN.
pub const first_admin_id = 1

// Roles have no ranks, so every caller gets this one, and `admit` reads their roles.
const no_rank = 0

// An account, and the stored token that it signed in with. The first administrator has none.
pub type Bearer { pub readonly account_id: Int, token_hash: List<u8>? }

data TokenOwner is Row { id: Int }

// The first administrator's token is a setting. Every other is stored, as its hash.
pub fn sign_in(request: http.SignInRequest, admin_token: keys.Key) -> auth.SignIn<Bearer> {
  proof = auth.verify_key("ADMIN_TOKEN", request.bearer(), admin_token) catch e {
    return auth.key_unavailable(e)
  }

  if proof is not none {
    first_admin = Bearer { account_id: first_admin_id, token_hash: none }
    return auth.by_proof_lookup_with_id(proof, _ => :found(first_admin, no_rank), account_of)
  }

  auth.by_hash_with_id(request.bearer(), find_bearer, account_of)
}

fn find_bearer(take hash: [u8; 32]) -> auth.LookupResult<Bearer> {
  owner = Accounts.whole().find_by_token<TokenOwner>("token_hash", hash) else return :unknown
  :found(Bearer { account_id: owner.id, token_hash: copy hash[..] }, no_rank)
}

fn account_of(bearer: Bearer) -> Text { "{bearer.account_id}" }

// The caller's account, for as long as it has the token that they signed in with.
fn own_account(caller: Bearer) -> sql.Writable<Accounts, sql.Everyone> {
  Accounts.rows()
    .where("id = {caller.account_id} and token_hash is not distinct from {caller.token_hash}")
}
