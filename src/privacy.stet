// Proves that a reason for leaving makes no difference to what anyone else is sent. Nothing calls
// this code.
import server/backend { User }
import server/private_rows { Private }
import ./account
import ./calling
import ./overview
import ./roles { secretary_rank }
import ./state { SavedReason, State }
import ./terms
import ./ticks

// Every query that a volunteer can call. Add a case for each new one that doesn't take `Staff`.
pub type Query = me | has_secretary | my_calls | overview | ticks

type Reply =
  | me(account.Me)
  | has_secretary(Bool)
  | my_calls(calling.MyCalls)
  | overview(overview.Overview)
  | ticks(ticks.TickList)

fn reply_to(db: State, user: User, asked: Query) -> Reply {
  match asked {
    :me => :me(account.me(user, db))
    :has_secretary => :has_secretary(account.has_secretary(user, db))
    :my_calls => :my_calls(calling.mine(user, db))
    :overview => :overview(overview.get(user, db))
    :ticks => :ticks(ticks.list(user, db))
  }
}

// A refusal could give a reason away too.
type Outcome<E> = replied(Reply) | refused(E)

fn outcome<E>(ask: fn() -> Reply fails E) -> Outcome<E> {
  :replied(ask() catch refusal { return :refused(refusal) })
}

// It doesn't matter whether the user once had the call, or was once the secretary.
pub fn reason_changes_no_reply(
  edit db: State,
  user: User,
  asked: Query,
  member_id: Text,
  other: SavedReason,
) -> ProofOnly<Bool> fails nothing {
  // State's invariants keep the first true, and no account's id is empty.
  proved require terms.is_valid(db) and user.id != ""
  proved require user.role < secretary_rank and db.calls.row(member_id)?.caller_id != user.id
  claim result

  saved = db.reasons.get(member_id) else return proof_only(true)
  before = outcome(() => reply_to(db, user, asked))
  db.reasons.put(member_id, Private(saved.owner, other))
  after = outcome(() => reply_to(db, user, asked))

  // Taking one query at a time keeps the search short.
  prove identical(before, after) by { cases asked }
  proof_only(identical(before, after))
}
