// The saved data, and the rules that every change to it has to follow.
import server/marks
import server/rules
import server/saved_state
import server/store
import ./names { Card, TransactionId }
import ./refusal { Refusal }
import ./sales { Sale }

data Member { points: Size = 0 }

pub type State {
  members: store.Table<Card, Member, store.OnDisk> = store.Table(),
  sales: store.Table<TransactionId, Sale, store.OnDisk> = store.Table(),
}

pub State is store.Tables

pub const database = saved_state.Database<State>.new()

pub State is saved_state.Stored {
  fn rules(_before: State, _after: State, edit _tx: saved_state.Tx) {}
}

// ## Members

pub fn State.enroll(edit self, card: Card) {
  if @members.has(card) { fail Refusal.duplicate }
  @members.insert(card, Member {})
}

// ## Sales

pub fn State.sale(self, id: TransactionId) -> Sale {
  @sales.get(id) else fail Refusal.unknown_receipt
}

pub fn State.check_new_sale(self, id: TransactionId) {
  if @sales.has(id) { fail Refusal.duplicate }
}

// Another connection may have got in since the basket was opened, so this checks everything again.
pub fn State.record_sale(edit self, id: TransactionId, sale: Sale) {
  @check_new_sale(id)
  @sales.insert(id, sale)
}

// ## Reaching the store

pub fn look_up<T: Copy + Owned>(
  find: pure fn(State) -> T fails Refusal uses nothing allowing marks.Rows,
) -> T {
  store.read_state(database.state(), saved => find(saved))
}

// Runs `apply` on a draft of the State, and returns once its edits are on disk. A refusal discards
// them.
pub fn change(apply: pure fn(edit State) fails Refusal uses nothing allowing marks.Rows) {
  // The store can't pass on a failure of our own type, so a refusal comes out as the result.
  refusal: Refusal? = database.change(rules.no_caller(), (state, tx) => {
    apply(edit state) catch reason {
      tx.rollback()
      return some(reason)
    }

    none
  })

  if refusal is some(reason) { fail reason }
}
