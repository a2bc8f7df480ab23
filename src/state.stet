// The saved data, and the rules that every change to it has to follow.
import server/marks
import server/rules
import server/saved_state
import server/store
import ./catalog { Coupon }
import ./names { Card, Code, OfferId, TransactionId }
import ./refusal { Refusal }
import ./sales { Sale }

data Member { points: Size = 0 }
data IssuedCoupon { owner: Card, offer: OfferId, spent_on: TransactionId? = none }

pub type State {
  members: store.Table<Card, Member, store.OnDisk> = store.Table(),
  coupons: store.Table<Code, IssuedCoupon, store.OnDisk> = store.Table(),
  sales: store.Table<TransactionId, Sale, store.OnDisk> = store.Table(),
}

pub State is store.Tables

pub const database = saved_state.Database<State>.new()

pub State is saved_state.Stored {
  // This runs after every change, and nothing is saved if a rule is broken.
  fn rules(before: State, after: State, edit tx: saved_state.Tx) {
    points_add_up = after.sales.total_change(before.sales, sale => sale.points())
      == after.members.total_change(before.members, member => member.points)
    tx.guard_rule("members gain and lose just the points that their sales do", points_add_up)

    spent_by_sales = after.coupons.all_changes(before.coupons, (code, old_coupon, new_coupon) => {
      match (old_coupon?.spent_on, new_coupon?.spent_on) {
        (none, none) => true
        (none, some(id)) => after.sales.get(id) is some(sale) and sale.coupons().has(code)
        (some(_), _) => false
      }
    })

    tx.guard_rule("a coupon is spent once, by a paid sale that it discounted", spent_by_sales)

    coupons_are_spent = after.sales.all_changes(before.sales, (id, _, new_sale) => {
      new_sale is some(sale) and sale.coupons().all(code => after.coupons.get(code)?.spent_on == id)
    })

    tx.guard_rule("a sale is never removed, and spends the coupons that it uses", coupons_are_spent)
  }
}

// ## Members

pub fn State.enroll(edit self, card: Card) {
  if @members.has(card) { fail Refusal.duplicate }
  @members.insert(card, Member {})
}

pub fn State.points(self, card: Card) -> Size {
  member = @members.get(card) else fail Refusal.unknown_member
  member.points
}

fn State.adjust_points(edit self, card: Card, points: Int) {
  edit member = @members.get_to_edit(card) else panic("a member is never removed")
  member.points += points
}

// ## Coupons

pub fn State.issue(edit self, code: Code, owner: Card, offer: OfferId) {
  if not @members.has(owner) { fail Refusal.unknown_member }
  if @coupons.has(code) { fail Refusal.duplicate }
  @coupons.insert(code, IssuedCoupon { owner, offer })
}

// This doesn't reserve the coupon, since then an abandoned basket would have to give it back.
pub fn State.usable_coupon(self, code: Code, member: Card) -> Coupon {
  issued = @coupons.get(code) else fail Refusal.unknown_coupon
  if issued.owner != member { fail Refusal.unknown_coupon }
  if issued.spent_on is not none { fail Refusal.coupon_spent }
  Coupon { code, offer: issued.offer }
}

fn State.set_spent_on(edit self, code: Code, sale: TransactionId?) {
  edit issued = @coupons.get_to_edit(code) else panic("a coupon is never removed")
  issued.spent_on = sale
}

// ## Sales

pub fn State.sale(self, id: TransactionId) -> Sale {
  @sales.get(id) else fail Refusal.unknown_receipt
}

pub fn State.check_new_sale(self, id: TransactionId) {
  if @sales.has(id) { fail Refusal.duplicate }
}

// Another connection may have got in since the basket was opened, so this checks everything again.
pub fn State.record_sale(edit self, id: TransactionId, sale: Sale) {
  @check_new_sale(id)
  if sale.member is some(card) {
    for code in sale.coupons() {
      _ = @usable_coupon(code, card)
      @set_spent_on(code, id)
    }

    @adjust_points(card, sale.points())
  }

  @sales.insert(id, sale)
}

// ## Reaching the store

pub fn look_up<T: Copy + Owned>(
  find: pure fn(State) -> T fails Refusal uses nothing allowing marks.Rows,
) -> T {
  store.read_state(database.state(), saved => find(saved))
}

// Runs `apply` on a draft of the State, and returns once its edits are on disk. A refusal discards
// them.
pub fn change(apply: pure fn(edit State) fails Refusal uses nothing allowing marks.Rows) {
  // The store can't pass on a failure of our own type, so a refusal comes out as the result.
  refusal: Refusal? = database.change(rules.no_caller(), (state, tx) => {
    apply(edit state) catch reason {
      tx.rollback()
      return some(reason)
    }

    none
  })

  if refusal is some(reason) { fail reason }
}
