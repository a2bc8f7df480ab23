// The terms that the saved data's claims are stated in. None of this runs.
part of state

// **A member's balance** is what their own sales still earn, less the points that they've redeemed
// and not had back.
spec fn State.balances_are_right(self) -> Bool {
  every card: Card {
    @balance_or_zero(card) == @sales.sum(sale => sale.credit_to(card) - sale.debit_to(card))
  }
}

spec fn State.balance_or_zero(self, card: Card) -> Int { @members.row(card)?.points else 0 }

// A coupon is marked as spent on a sale just while that sale holds it, and the sale is its owner's.
spec fn State.coupons_are_right(self) -> Bool {
  every id: TransactionId {
    every code: Code {
      if @sales.row(id) is some(sale) and sale.holds(code) {
        @coupons.row(code) is some(coupon) and coupon.spent_on == id and coupon.owner == sale.member
      } else {
        @coupons.row(code)?.spent_on != id
      }
    }
  }
}

spec fn State.can_spend(self, code: Code, member: Card?) -> Bool {
  @coupons.row(code) is some(coupon) and coupon.owner == member and coupon.spent_on is none
}

spec fn State.can_redeem(self, sale: Sale) -> Bool {
  card = sale.member else return true
  @members.row(card) is some(member) and (sale.redeemed == 0 or sale.redeemed <= member.points)
}
