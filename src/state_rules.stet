// The rules that every change to the saved data has to follow.
part of state

pub State is saved_state.Stored {
  // This runs after every change, and nothing is saved if a rule is broken.
  fn rules(before: State, after: State, edit tx: saved_state.Tx) {
    kept_history =
      tx.keeps_rule("nothing about a sale is ever undone", keeps_history(before, after))
    proved require kept_history

    kept_owners = tx.keeps_rule(
      "no member or coupon is removed, and a coupon keeps its owner and offer",
      keeps_owners(before, after),
    )
    proved require kept_owners

    had_points = tx.keeps_rule(
      "a new sale redeems only points that its member had",
      redeems_own_points(before, after),
    )
    proved require had_points

    are_coupons_matched = coupons_match(before, after)
    tx.guard_rule(
      "a coupon is spent just while one of its owner's sales uses it",
      are_coupons_matched,
    )

    // No proof says that this check always passes. `balances_are_right` is proved without it.
    tx.guard_rule("a member's points move just as their own sales' do", points_match(before, after))

    // A new store has both of these properties, so every state that it reaches has them too.
    if not tx.skips_proof {
      proved require if before.coupons_are_right() { after.coupons_are_right() }
      proved require if before.coupons_are_right() { are_coupons_matched }
      proved require if before.balances_are_right() { after.balances_are_right() }
    }
  }
}

fn keeps_history(before: State, after: State) -> Bool {
  after.sales.all_changes(before.sales, (_, old_sale, new_sale) => {
    earlier = old_sale else return true
    new_sale is some(later) and later.carries_on(earlier)
  })
}

fn keeps_owners(before: State, after: State) -> Bool {
  after.members.all_changes(before.members, (_, _, new_member) => new_member is not none)
    and after.coupons.all_changes(before.coupons, (_, old_coupon, new_coupon) => {
      earlier = old_coupon else return true
      new_coupon is some(later) and later.owner == earlier.owner and later.offer == earlier.offer
    })
}

fn redeems_own_points(before: State, after: State) -> Bool {
  after.sales.all_changes(before.sales, (_, old_sale, new_sale) => {
    sale = new_sale else return true
    if old_sale is not none or sale.redeemed == 0 { return true }
    sale.member is some(card)
      and before.members.get(card) is some(member)
      and sale.redeemed <= member.points
  })
}

fn coupons_match(before: State, after: State) -> Bool {
  coupons_agree = after.coupons.all_changes(before.coupons, (code, old_coupon, new_coupon) => {
    match (old_coupon?.spent_on, new_coupon?.spent_on) {
      (none, none) => true
      (none, some(id)) => after.sale_uses(id, code)
      (some(id), none) => not after.sale_uses(id, code)
      (some(_), some(_)) => false
    }
  })

  sales_agree = after.sales.all_changes(before.sales, (id, old_sale, new_sale) => {
    new_sale is some(sale) and after.marks_coupons_of(id, sale, old_sale)
  })

  coupons_agree and sales_agree
}

// Whether the sale's coupons are its member's and spent on it, and those that it gave back aren't.
fn State.marks_coupons_of(self, id: TransactionId, sale: Sale, old_sale: Sale?) -> Bool {
  are_spent = sale.coupons().all(code => {
    @coupons.get(code) is some(coupon) and coupon.spent_on == id and coupon.owner == sale.member
  })

  earlier = old_sale else return are_spent
  held = Set.of(sale.coupons())
  are_spent and earlier.coupons().all(code => held.has(code) or @coupons.get(code)?.spent_on != id)
}

fn State.sale_uses(self, id: TransactionId, code: Code) -> Bool {
  @sales.read(id, sale => sale.coupons().has(code)) == true
}

// Guests' sales are counted under this card. Any will do, since they earn and redeem nothing.
const no_card: Card = Card("guest")

fn points_match(before: State, after: State) -> Bool {
  after.sales.totals_match(
    before.sales,
    key: sale => sale.member else no_card,
    amount: sale => sale.net_points(),
    totals: after.members,
    totals_before: before.members,
    total: member => member.points,
  )
}
