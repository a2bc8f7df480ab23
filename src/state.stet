// The saved data, and the rules that every change to it has to follow.
import server/marks
import server/rules
import server/saved_state
import server/store
import ./catalog { Coupon }
import ./names { Card, Code, OfferId, TransactionId }
import ./refusal { Refusal }
import ./returns { Return }
import ./sales { Refund, Sale }

data Member { points: Int = 0 }  // A return can take this below zero.
data IssuedCoupon { owner: Card, offer: OfferId, spent_on: TransactionId? = none }

pub type State {
  members: store.Table<Card, Member, store.OnDisk> = store.Table(),
  coupons: store.Table<Code, IssuedCoupon, store.OnDisk> = store.Table(),
  sales: store.Table<TransactionId, Sale, store.OnDisk> = store.Table(),
}

pub State is store.Tables

pub const database = saved_state.Database<State>.new()

pub State is saved_state.Stored {
  // This runs after every change, and nothing is saved if a rule is broken.
  fn rules(before: State, after: State, edit tx: saved_state.Tx) {
    kept_history =
      tx.keeps_rule("nothing about a sale is ever undone", keeps_history(before, after))
    proved require kept_history

    kept_owners = tx.keeps_rule(
      "no member or coupon is removed, and a coupon keeps its owner and offer",
      keeps_owners(before, after),
    )
    proved require kept_owners

    had_points = tx.keeps_rule(
      "a new sale redeems only points that its member had",
      redeems_own_points(before, after),
    )
    proved require had_points

    are_coupons_matched = coupons_match(before, after)
    tx.guard_rule(
      "a coupon is spent just while one of its owner's sales uses it",
      are_coupons_matched,
    )

    // No proof says that this check always passes. `balances_are_right` is proved without it.
    tx.guard_rule("a member's points move just as their own sales' do", points_match(before, after))

    // A new store has both of these properties, so every state that it reaches has them too.
    if not tx.skips_proof {
      proved require if before.coupons_are_right() { after.coupons_are_right() }
      proved require if before.coupons_are_right() { are_coupons_matched }
      proved require if before.balances_are_right() { after.balances_are_right() }
    }
  }
}

fn keeps_history(before: State, after: State) -> Bool {
  after.sales.all_changes(before.sales, (_, old_sale, new_sale) => {
    earlier = old_sale else return true
    new_sale is some(later) and later.carries_on(earlier)
  })
}

fn keeps_owners(before: State, after: State) -> Bool {
  after.members.all_changes(before.members, (_, _, new_member) => new_member is not none)
    and after.coupons.all_changes(before.coupons, (_, old_coupon, new_coupon) => {
      earlier = old_coupon else return true
      new_coupon is some(later) and later.owner == earlier.owner and later.offer == earlier.offer
    })
}

fn redeems_own_points(before: State, after: State) -> Bool {
  after.sales.all_changes(before.sales, (_, old_sale, new_sale) => {
    sale = new_sale else return true
    if old_sale is not none or sale.redeemed == 0 { return true }
    sale.member is some(card)
      and before.members.get(card) is some(member)
      and sale.redeemed <= member.points
  })
}

fn coupons_match(before: State, after: State) -> Bool {
  coupons_agree = after.coupons.all_changes(before.coupons, (code, old_coupon, new_coupon) => {
    match (old_coupon?.spent_on, new_coupon?.spent_on) {
      (none, none) => true
      (none, some(id)) => after.sale_uses(id, code)
      (some(id), none) => not after.sale_uses(id, code)
      (some(_), some(_)) => false
    }
  })

  sales_agree = after.sales.all_changes(before.sales, (id, old_sale, new_sale) => {
    new_sale is some(sale) and after.marks_coupons_of(id, sale, old_sale)
  })

  coupons_agree and sales_agree
}

// Whether the sale's coupons are its member's and spent on it, and those that it gave back aren't.
fn State.marks_coupons_of(self, id: TransactionId, sale: Sale, old_sale: Sale?) -> Bool {
  are_spent = sale.coupons().all(code => {
    @coupons.get(code) is some(coupon) and coupon.spent_on == id and coupon.owner == sale.member
  })

  earlier = old_sale else return are_spent
  held = Set.of(sale.coupons())
  are_spent and earlier.coupons().all(code => held.has(code) or @coupons.get(code)?.spent_on != id)
}

fn State.sale_uses(self, id: TransactionId, code: Code) -> Bool {
  @sales.read(id, sale => sale.coupons().has(code)) == true
}

// Guests' sales are counted under this card. Any will do, since they earn and redeem nothing.
const no_card: Card = Card("guest")

fn points_match(before: State, after: State) -> Bool {
  after.sales.totals_match(
    before.sales,
    key: sale => sale.member else no_card,
    amount: sale => sale.net_points(),
    totals: after.members,
    totals_before: before.members,
    total: member => member.points,
  )
}

// **A member's balance** is what their own sales still earn, less the points that they've redeemed
// and not had back.
spec fn State.balances_are_right(self) -> Bool {
  every card: Card {
    @balance(card) == @sales.sum(sale => sale.points_of(card) - sale.points_spent_by(card))
  }
}

spec fn State.balance(self, card: Card) -> Int { @members.row(card)?.points else 0 }

// A coupon is marked as spent on a sale just while that sale holds it, and the sale is its owner's.
spec fn State.coupons_are_right(self) -> Bool {
  every id: TransactionId {
    every code: Code {
      if @sales.row(id) is some(sale) and sale.holds(code) {
        @coupons.row(code) is some(coupon) and coupon.spent_on == id and coupon.owner == sale.member
      } else {
        @coupons.row(code)?.spent_on != id
      }
    }
  }
}

pub proof fn a_new_store_is_right() {
  claim State {}.balances_are_right() and State {}.coupons_are_right()
}

// **A coupon discounts only one sale** at a time.
pub proof fn no_coupon_is_shared(state: State, code: Code, a: TransactionId, b: TransactionId) {
  require state.coupons_are_right()
  claim if state.sales.row(a) is some(first) and state.sales.row(b) is some(second) {
    a == b or not (first.holds(code) and second.holds(code))
  }
}

// ## Members

pub fn State.enroll(edit self, card: Card) {
  if @members.has(card) { fail Refusal.duplicate }
  @members.insert(card, Member {})
}

pub fn State.points(self, card: Card) -> Int {
  member = @members.get(card) else fail Refusal.unknown_member
  member.points
}

fn State.adjust_points(edit self, card: Card, points: Int) {
  var member = @members.get(card) else panic("a member is never removed")
  member.points += points
  @members.put(card, member)
}

// ## Coupons

pub fn State.issue(edit self, code: Code, owner: Card, offer: OfferId) {
  if not @members.has(owner) { fail Refusal.unknown_member }
  if @coupons.has(code) { fail Refusal.duplicate }
  @coupons.insert(code, IssuedCoupon { owner, offer })
}

// This doesn't reserve the coupon, since then an abandoned basket would have to give it back.
pub fn State.usable_coupon(self, code: Code, member: Card) -> Coupon {
  // A member can use their own unspent coupons, and any other code is unknown to them.
  claim if @coupons.row(code) is some(own) and own.owner == member {
    if own.spent_on is none {
      succeeds and result == Coupon { code, offer: own.offer }
    } else {
      fails Refusal.coupon_spent
    }
  } else {
    fails Refusal.unknown_coupon
  }

  issued = @coupons.get(code) else fail Refusal.unknown_coupon
  if issued.owner != member { fail Refusal.unknown_coupon }
  if issued.spent_on is not none { fail Refusal.coupon_spent }
  Coupon { code, offer: issued.offer }
}

// Nothing calls this. It's the proof that adding or changing someone else's coupon makes no
// difference to what a member is told about any code.
pub fn hides_others_coupons(
  state: State,
  member: Card,
  asked: Code,
  code: Code,
  owner: Card,
  offer: OfferId,
  spent_on: TransactionId?,
) -> Bool fails nothing {
  claim result

  if owner == member or state.coupons.get(code)?.owner == member { return true }
  var changed = copy state

  // allow(lost-edit): the changed state is only for comparing with the real one.
  changed.coupons.put(code, IssuedCoupon { owner, offer, spent_on })
  outcome_of(() => state.usable_coupon(asked, member))
    == outcome_of(() => changed.usable_coupon(asked, member))
}

fn outcome_of<T: Copy + Owned>(ask: fn() -> T fails Refusal) -> Outcome<T> {
  :accepted(ask() catch reason { return :refused(reason) })
}

fn State.check_spendable(self, codes: [Code], member: Card?) {
  claim succeeds == every code in codes { @can_spend(code, member) }

  for done, code in codes {
    invariant every earlier in codes[..done] { @can_spend(earlier, member) }

    _ = @usable_coupon(code, member else fail Refusal.needs_member)
  }
}

spec fn State.can_spend(self, code: Code, member: Card?) -> Bool {
  @coupons.row(code) is some(coupon) and coupon.owner == member and coupon.spent_on is none
}

fn State.set_spent_on(edit self, codes: [Code], sale: TransactionId?) {
  claim every code: Code {
    if codes.has(code) {
      (old @coupons).row(code) is some(issued)
        and @coupons.row(code) == IssuedCoupon { ..issued, spent_on: sale }
    } else {
      @coupons.row(code) == (old @coupons).row(code)
    }
  }

  for code in codes {
    var issued = @coupons.get(code) else panic("a coupon is never removed")
    issued.spent_on = sale
    @coupons.put(code, issued)
  }
}

// ## Sales

pub fn State.sale(self, id: TransactionId) -> Sale {
  @sales.get(id) else fail Refusal.unknown_receipt
}

pub fn State.check_new_sale(self, id: TransactionId) {
  claim if @sales.row(id) is none { succeeds } else { fails Refusal.duplicate }

  if @sales.has(id) { fail Refusal.duplicate }
}

// Another connection may have got in since the basket was opened, so this checks everything again.
pub fn State.record_sale(edit self, id: TransactionId, sale: Sale) {
  claim if succeeds { @sales.row(id) == sale } else { identical(self, old self) }
  claim if (old self).coupons_are_right() { @coupons_are_right() }

  // It's accepted just when its number is new, its coupons are its member's and unspent, and its
  // member has any points that it redeems.
  claim succeeds
    == ((old @sales).row(id) is none
      and every code: Code {
        if sale.holds(code) { (old self).can_spend(code, sale.member) }
      }
      and (old self).can_redeem(sale))

  // A repeated sale is called a duplicate, whatever has become of its coupons and points.
  claim if (old @sales).row(id) is not none { fails Refusal.duplicate }

  // **A payment never leaves anyone owing points,** or owing more than they did.
  claim every card: Card { @balance(card) >= min((old self).balance(card), 0) }

  @check_new_sale(id)
  coupons = sale.coupons()
  @check_spendable(coupons, sale.member)
  if sale.member is some(card) { sales.check_points(sale.redeemed, @points(card)) }

  @set_spent_on(coupons, id)
  if sale.member is some(card) { @adjust_points(card, sale.net_points()) }
  @sales.insert(id, sale)
}

spec fn State.can_redeem(self, sale: Sale) -> Bool {
  card = sale.member else return true
  @members.row(card) is some(member) and (sale.redeemed == 0 or sale.redeemed <= member.points)
}

pub fn State.record_return(edit self, request: Return) -> Refund {
  claim if succeeds and request.quote() returns quoted { result == quoted.refund }
  claim if (old self).coupons_are_right() { @coupons_are_right() }
  claim if succeeds {
    (old @sales).row(request.receipt) is some(earlier)
      and @sales.row(request.receipt) is some(later)
      and later.refunds == earlier.refunds + [result]
  } else {
    identical(self, old self)
  }

  // Only the sale can get it refused, and never the member's balance.
  claim succeeds
    == ((old @sales).row(request.receipt) == request.sale
      and not request.sale.refunds.any(refund => refund.id == request.id))

  var sale = @sale(request.receipt)
  refund = request.apply(edit sale)
  if sale.member is some(card) { @adjust_points(card, refund.restored - refund.points) }
  @set_spent_on(refund.coupons, none)

  @sales.put(request.receipt, sale)
  refund
}

// ## Reaching the store

pub fn look_up<T: Copy + Owned>(
  find: pure fn(State) -> T fails Refusal uses nothing allowing marks.Rows,
) -> T {
  store.read_state(database.state(), saved => find(saved))
}

type Outcome<T: Copy + Owned> = accepted(T) | refused(Refusal)

// Runs `apply` on a draft of the State, and returns once its edits are on disk. A refusal discards
// them.
pub fn change<T: Copy + Owned>(
  apply: pure fn(edit State) -> T fails Refusal uses nothing allowing marks.Rows,
) -> T {
  // The store can't pass on a failure of our own type, so a refusal comes out as the result.
  outcome = database.change(rules.no_caller(), (state, tx) => {
    value = apply(edit state) catch reason {
      tx.rollback()
      return Outcome<T>.refused(reason)
    }

    Outcome<T>.accepted(value)
  })

  match outcome {
    :accepted(value) => value
    :refused(reason) => fail reason
  }
}
