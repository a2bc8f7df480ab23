// What's due on a sale, and how much of that is still paid after its returns.
part of sales

const max_change = 10_000  // The largest banknote.

// The part of the total that's paid in money.
pub fn Sale.due(self) -> Yen { @bill.total - @redeemed }

pub fn Sale.change_from(self, tendered: Yen) -> Yen {
  if tendered < @due() { fail Refusal.not_enough }
  change = tendered - @due()
  if change > max_change { fail Refusal.too_much }
  change
}

pub fn Sale.refunded(self) -> Yen { @refunds.sum(refund => refund.yen) }

pub fn Sale.restored(self) -> Size { @refunds.sum(refund => refund.restored) }

// The money that was paid, and hasn't been refunded.
pub fn Sale.out_of_pocket(self) -> Yen {
  claim result == @bill.total - @redeemed - @refunds.sum(refund => refund.yen)

  @due() - @refunded()
}

// The points that were redeemed, and haven't been restored.
pub fn Sale.points_spent(self) -> Size {
  claim result == @redeemed - @refunds.sum(refund => refund.restored)

  @redeemed - @restored()
}

// What's still paid toward the kept items, in money and points together.
fn Sale.still_paid(self) -> Yen {
  claim result == @unrefunded()

  @out_of_pocket() + @points_spent()
}
