// Who is asking. Whatever only a dispatcher may see or do takes a `Dispatcher`, which only this
// module can make.
import error
import json { Json }
import server/http { Staff }
import server/saved_state { Tx }

// Each role may do all that those before it may. Accounts store the rank.
pub table Role | rank: Int {
  driver       | 0
  dispatcher   | 1
  admin        | 2
}

pub Role is Json

pub fn Role.of_rank(rank: Int) -> Role {
  Role.all.first_where(role => role.rank == rank) else panic("accounts are only given these ranks")
}

pub fn is_dispatcher(rank: Int) -> Bool { rank >= Role.dispatcher.rank }

pub check Dispatcher { pub readonly id: Text }

pub fn dispatcher(caller: Staff<Text>) -> Dispatcher {
  claim succeeds == (caller.role >= 1)

  if not is_dispatcher(caller.role) { fail error.forbidden() }
  Dispatcher { id: caller.id }
}

// Use this inside a change, so that the proofs of `State.rules` know whom the change is for.
pub fn dispatcher_in(tx: Tx) -> Dispatcher {
  claim succeeds == (tx.role >= 1)

  if not is_dispatcher(tx.role) { fail error.forbidden() }
  Dispatcher { id: tx.user_id }
}
