// The points that a member redeems on a sale, and those that it earns.
part of sales

// How many points a member wants to pay with.
pub type Redemption = all | exactly(Size)

// Chooses how much of the total is paid in points, in place of any earlier choice.
pub fn Sale.redeem(edit self, wanted: Redemption, balance: Int) {
  proved require @member is not none
  require @refunds.is_empty()
  claim @differs_only_in_redeemed(old self)
  claim match wanted {
    :all => succeeds and @redeemed == max(min(@bill.total, balance), 0)
    :exactly(points) if points > @bill.total => fails Refusal.over_total
    :exactly(points) if points > max(balance, 0) => fails Refusal.not_enough_points
    :exactly(points) => succeeds and @redeemed == points
  }

  claim if fails { self == old self }

  points = match wanted {
    :all => max(min(@bill.total, balance), 0)
    :exactly(points) => points
  }

  if points > @bill.total { fail Refusal.over_total }
  check_balance_covers(points, balance)
  @redeemed = points
}

// A member who owes points can still pay with none.
pub fn check_balance_covers(redeemed: Size, balance: Int) {
  if redeemed > 0 and redeemed > balance { fail Refusal.not_enough_points }
}

fn Sale.points_earned_on(self, yen: Yen) -> Size {
  if @member is none { 0 } else { yen / @yen_per_point }
}

// The points that this sale still earns, after its returns.
pub fn Sale.points_earned(self) -> Size {
  claim never panics
  claim result == if @member is some(card) { @credit_to(card) } else { 0 }

  @points_earned_on(@out_of_pocket())
}

// What this sale and its returns have added to the member's balance.
pub fn Sale.net_points(self) -> Int {
  claim never panics
  claim result == if @member is some(card) { @credit_to(card) - @debit_to(card) } else { 0 }

  @points_earned() - @points_spent()
}
