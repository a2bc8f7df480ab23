// Proofs about the saved data.
part of state

pub proof fn a_new_store_is_right() {
  claim State {}.balances_are_right() and State {}.coupons_are_right()
}

// **A coupon discounts only one sale** at a time.
pub proof fn no_coupon_is_shared(state: State, code: Code, a: TransactionId, b: TransactionId) {
  require state.coupons_are_right()
  claim if state.sales.row(a) is some(first) and state.sales.row(b) is some(second) {
    a == b or not (first.holds(code) and second.holds(code))
  }
}

// Nothing calls this. It's the proof that adding or changing someone else's coupon makes no
// difference to what a member is told about any code.
pub fn hides_others_coupons(
  state: State,
  member: Card,
  asked: Code,
  code: Code,
  owner: Card,
  offer: OfferId,
  spent_on: TransactionId?,
) -> Bool fails nothing {
  claim result

  if owner == member or state.coupons.get(code)?.owner == member { return true }
  var changed = copy state

  // allow(lost-edit): the changed state is only for comparing with the real one.
  changed.coupons.put(code, IssuedCoupon { owner, offer, spent_on })
  coupon_answer(state, asked, member) == coupon_answer(changed, asked, member)
}

// What a member is told about a code.
type CouponAnswer = usable(Coupon) | refused(Refusal)

fn coupon_answer(state: State, code: Code, member: Card) -> CouponAnswer {
  :usable(state.usable_coupon(code, member) catch reason { return :refused(reason) })
}
