// Who may do what. A server belongs to one chain, so everyone with an account may read all of it.
import error
import server/http
import server/saved_state { Tx }
import server/verbs

// Each role includes those above it.
pub table Role | rank: Int {
  viewer       | 0  // Reads menus and reports. A kiosk is one.
  editor       | 1  // Uploads batches.
  manager      | 2  // Commits batches, and sets up restaurants.
  owner        | 3  // Manages accounts.
}

pub fn Role.of_rank(rank: Int) -> Role {
  Role.all.first_where(role => role.rank == rank) else panic("every account is given a Role")
}

// A handler takes one of these to require that role.
pub type Editor = verbs.HasRole<Text, 1>
pub type Manager = verbs.HasRole<Text, 2>
pub type Owner = http.Staff<Text>  // main makes the owner's role the staff role.

// A proof doesn't know what a handler's parameter required, so each change begins with this.
pub fn check_role(tx: Tx, needed: Role) {
  if tx.role < needed.rank { fail error.forbidden() }
}
