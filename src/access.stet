// Who is calling, and what they may change. A request goes through these parts in order:
// - access/sign_in finds the account that its token belongs to.
// - access/callers admits it to a route, by its role.
// - access/locks keeps that role and token from being taken away while it writes.
// - access/tables gives it the tables that its role may write to.
//
// They're one module, so that no other can write to a table except through an admitted caller.

import error
import json { Json }
import keys
import sql { Row }
import server/auth
import server/db { Tx }
import server/http { SignedIn }
import server/row
import server/row_ids { Id }
import server/tables
import server/verbs
import ./inputs { NoOptions, Options }
import ./release { Release }

part access/sign_in, access/callers, access/locks, access/tables

// An account holds any number of these, and none implies another.
pub type Role = writer | reviewer | admin
pub Role is Json
pub Role is Row
