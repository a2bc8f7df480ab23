// One sale, from its total through all of its returns. Other modules can't write its fields.
part sales_payment, sales_points, sales_returns, sales_history, sales_terms, proofs/sales

import server/store
import ./lowest { Mix }
import ./names { Card, Code, Sku, TransactionId }
import ./offers { Count, Item, Yen }
import ./pricing { Bill, Deal }
import ./refusal { Refusal }

// Why a return's items came back.
pub type Reason = ordinary | faulty

pub data Refund {
  id: TransactionId,
  returned: List<Sku>,
  yen: Yen,
  points: Size,         // How many earned points the member loses.
  restored: Size = 0,   // How many redeemed points the member gets back.
  coupons: List<Code>,  // The coupons that the member gets back.
  reason: Reason = :ordinary,
}

// A sale has its own copy of its prices, offers and points rate, so that a later catalog can't
// change a refund.
pub type Sale {
  pub readonly member: Card?,
  pub readonly bill: Bill,
  pub readonly redeemed: Size = 0,  // How much of the total is paid in points, at a yen each.
  pub readonly kept: List<Item>,
  pub readonly refunds: List<Refund> = [],
  deals: List<Deal>,
  yen_per_point: Count,
}
  claim @member is not none or @redeemed == 0

  // **Refunds never exceed the payment,** in money or in points, however the returns are split.
  claim @refunds.sum(refund => refund.yen) <= @bill.total - @redeemed
  claim @refunds.sum(refund => refund.restored) <= @redeemed

  // A customer who has returned everything has had all of both back.
  claim if @kept.is_empty() {
    @refunds.sum(refund => refund.yen) == @bill.total - @redeemed
      and @refunds.sum(refund => refund.restored) == @redeemed
  }

  // No money goes back until all of the points have.
  claim @refunds.sum(refund => refund.yen) == 0
    or @refunds.sum(refund => refund.restored) == @redeemed

  // **Points follow the money.** Those earned, less those taken back, are what the unrefunded
  // money earns.
  claim @refunds.sum(refund => refund.points)
    == if @member is none {
      0
    } else {
      (@bill.total - @redeemed) / @yen_per_point
        - (@bill.total - @redeemed - @refunds.sum(refund => refund.yen)) / @yen_per_point
    }

pub Sale is store.Row

pub fn Sale.new(items: [Item], deals: [Deal], member: Card?, yen_per_point: Count) -> Sale {
  // What can come back is just what was billed.
  claim result.bill == lowest.bill(items, deals) and result.kept == items
  claim result.refunds.is_empty()
    and result.redeemed == 0
    and result.member == member
    and result.yen_per_point == yen_per_point

  // It spends just the coupons that gave a discount, and keeps every other deal for its returns.
  claim every code: Code { result.holds(code) == has_coupon(result.bill, code) }
  claim result.deals == deals.filter(deal => deal.coupon is not some(code) or result.holds(code))

  bill = lowest.bill(items, deals)
  Sale { member, bill, kept: items, deals: without_unused_coupons(deals, bill), yen_per_point }
}

// A coupon that gave no discount stays with the member, so it mustn't count in a later repricing.
fn without_unused_coupons(deals: [Deal], bill: Bill) -> List<Deal> {
  claim result == deals.filter(deal => deal.coupon is not some(code) or has_coupon(bill, code))

  used = Set.of(bill.coupons())
  deals.filter(deal => deal.coupon is not some(code) or used.has(code))
}

// The coupons that this sale has spent, and hasn't given back.
pub fn Sale.coupons(self) -> List<Code> {
  claim every code: Code { result.has(code) == @holds(code) }

  @deals.filter_map(deal => deal.coupon)
}
