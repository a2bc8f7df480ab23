// The saved data, and the operations on it.
part state_rules, state_terms, proofs/state

import server/marks
import server/rules
import server/saved_state
import server/store
import ./catalog { Coupon }
import ./names { Card, Code, OfferId, TransactionId }
import ./refusal { Refusal }
import ./returns { Return }
import ./sales { Refund, Sale }

data Member { points: Int = 0 }  // The member's balance, which a return can take below zero.
data IssuedCoupon { owner: Card, offer: OfferId, spent_on: TransactionId? = none }

pub type State {
  members: store.Table<Card, Member, store.OnDisk> = store.Table(),
  coupons: store.Table<Code, IssuedCoupon, store.OnDisk> = store.Table(),
  sales: store.Table<TransactionId, Sale, store.OnDisk> = store.Table(),
}

pub State is store.Tables

pub const database = saved_state.Database<State>.new()

// ## Members

pub fn State.enroll(edit self, card: Card) {
  if @members.has(card) { fail Refusal.duplicate }
  @members.insert(card, Member {})
}

pub fn State.balance(self, card: Card) -> Int {
  member = @members.get(card) else fail Refusal.unknown_member
  member.points
}

fn State.adjust_balance(edit self, card: Card, difference: Int) {
  var member = @members.get(card) else panic("a member is never removed")
  member.points += difference
  @members.put(card, member)
}

// ## Coupons

pub fn State.issue(edit self, code: Code, owner: Card, offer: OfferId) {
  if not @members.has(owner) { fail Refusal.unknown_member }
  if @coupons.has(code) { fail Refusal.duplicate }
  @coupons.insert(code, IssuedCoupon { owner, offer })
}

// This doesn't reserve the coupon, since then an abandoned basket would have to give it back.
pub fn State.usable_coupon(self, code: Code, member: Card) -> Coupon {
  // A member can use their own unspent coupons, and any other code is unknown to them.
  claim if @coupons.row(code) is some(own) and own.owner == member {
    if own.spent_on is none {
      succeeds and result == Coupon { code, offer: own.offer }
    } else {
      fails Refusal.coupon_spent
    }
  } else {
    fails Refusal.unknown_coupon
  }

  issued = @coupons.get(code) else fail Refusal.unknown_coupon
  if issued.owner != member { fail Refusal.unknown_coupon }
  if issued.spent_on is not none { fail Refusal.coupon_spent }
  Coupon { code, offer: issued.offer }
}

fn State.check_spendable(self, codes: [Code], member: Card?) {
  claim succeeds == every code in codes { @can_spend(code, member) }

  for done, code in codes {
    invariant every earlier in codes[..done] { @can_spend(earlier, member) }

    _ = @usable_coupon(code, member else fail Refusal.needs_member)
  }
}

fn State.set_spent_on(edit self, codes: [Code], sale: TransactionId?) {
  claim every code: Code {
    if codes.has(code) {
      (old @coupons).row(code) is some(issued)
        and @coupons.row(code) == IssuedCoupon { ..issued, spent_on: sale }
    } else {
      @coupons.row(code) == (old @coupons).row(code)
    }
  }

  for code in codes {
    var issued = @coupons.get(code) else panic("a coupon is never removed")
    issued.spent_on = sale
    @coupons.put(code, issued)
  }
}

// ## Sales

pub fn State.sale(self, id: TransactionId) -> Sale {
  @sales.get(id) else fail Refusal.unknown_receipt
}

pub fn State.check_new_sale(self, id: TransactionId) {
  claim if @sales.row(id) is none { succeeds } else { fails Refusal.duplicate }

  if @sales.has(id) { fail Refusal.duplicate }
}

// Another connection may have got in since the basket was opened, so this checks everything again.
pub fn State.record_sale(edit self, id: TransactionId, sale: Sale) {
  claim if succeeds { @sales.row(id) == sale } else { identical(self, old self) }
  claim if (old self).coupons_are_right() { @coupons_are_right() }

  // It's accepted just when its number is new, its coupons are its member's and unspent, and its
  // member has any points that it redeems.
  claim succeeds
    == ((old @sales).row(id) is none
      and every code: Code {
        if sale.holds(code) { (old self).can_spend(code, sale.member) }
      }
      and (old self).can_redeem(sale))

  // A repeated sale is called a duplicate, whatever has become of its coupons and points.
  claim if (old @sales).row(id) is not none { fails Refusal.duplicate }

  // **A payment never leaves anyone owing points,** or owing more than they did.
  claim every card: Card {
    @balance_or_zero(card) >= min((old self).balance_or_zero(card), 0)
  }

  @check_new_sale(id)
  coupons = sale.coupons()
  @check_spendable(coupons, sale.member)
  if sale.member is some(card) { sales.check_balance_covers(sale.redeemed, @balance(card)) }

  @set_spent_on(coupons, id)
  if sale.member is some(card) { @adjust_balance(card, sale.net_points()) }
  @sales.insert(id, sale)
}

pub fn State.record_return(edit self, request: Return) -> Refund {
  claim if succeeds and request.quote() returns quoted { result == quoted.refund }
  claim if (old self).coupons_are_right() { @coupons_are_right() }
  claim if succeeds {
    (old @sales).row(request.receipt) is some(earlier)
      and @sales.row(request.receipt) is some(later)
      and later.refunds == earlier.refunds + [result]
  } else {
    identical(self, old self)
  }

  // Only the sale can get it refused, and never the member's balance.
  claim succeeds
    == ((old @sales).row(request.receipt) == request.sale
      and not request.sale.refunds.any(refund => refund.id == request.id))

  var sale = @sale(request.receipt)
  refund = request.apply(edit sale)
  if sale.member is some(card) { @adjust_balance(card, refund.restored - refund.points) }
  @set_spent_on(refund.coupons, none)

  @sales.put(request.receipt, sale)
  refund
}

// ## Reaching the store

pub fn look_up<T: Copy + Owned>(
  find: pure fn(State) -> T fails Refusal uses nothing allowing marks.Rows,
) -> T {
  store.read_state(database.state(), saved => find(saved))
}

type Outcome<T: Copy + Owned> = accepted(T) | refused(Refusal)

// Runs `apply` on a draft of the State, and returns once its edits are on disk. A refusal discards
// them.
pub fn update<T: Copy + Owned>(
  apply: pure fn(edit State) -> T fails Refusal uses nothing allowing marks.Rows,
) -> T {
  // The store can't pass on a failure of our own type, so a refusal comes out as the result.
  outcome = database.change(rules.no_caller(), (state, tx) => {
    value = apply(edit state) catch reason {
      tx.rollback()
      return Outcome<T>.refused(reason)
    }

    Outcome<T>.accepted(value)
  })

  match outcome {
    :accepted(value) => value
    :refused(reason) => fail reason
  }
}
