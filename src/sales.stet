// One sale, from its total through all of its returns. Other modules can't write its fields.
part sales_terms, proofs/sales

import server/store
import ./lowest { Mix }
import ./names { Card, Code, Sku, TransactionId }
import ./offers { Count, Item, Yen }
import ./pricing { Bill, Deal }
import ./refusal { Refusal }

const max_change = 10_000  // The largest banknote.

// Why a return's items came back.
pub type Reason = ordinary | faulty

pub data Refund {
  id: TransactionId,
  returned: List<Sku>,
  yen: Yen,
  points: Size,         // How many earned points the member loses.
  restored: Size = 0,   // How many redeemed points the member gets back.
  coupons: List<Code>,  // The coupons that the member gets back.
  reason: Reason = :ordinary,
}

// A sale has its own copy of its prices, offers and points rate, so that a later catalog can't
// change a refund.
pub type Sale {
  pub readonly member: Card?,
  pub readonly bill: Bill,
  pub readonly redeemed: Size = 0,  // How much of the total is paid in points, at a yen each.
  pub readonly kept: List<Item>,
  pub readonly refunds: List<Refund> = [],
  deals: List<Deal>,
  yen_per_point: Count,
}
  claim @member is not none or @redeemed == 0

  // **Refunds never exceed the payment,** in money or in points, however the returns are split.
  claim @refunds.sum(refund => refund.yen) <= @bill.total - @redeemed
  claim @refunds.sum(refund => refund.restored) <= @redeemed

  // A customer who has returned everything has had all of both back.
  claim if @kept.is_empty() {
    @refunds.sum(refund => refund.yen) == @bill.total - @redeemed
      and @refunds.sum(refund => refund.restored) == @redeemed
  }

  // No money goes back until all of the points have.
  claim @refunds.sum(refund => refund.yen) == 0
    or @refunds.sum(refund => refund.restored) == @redeemed

  // **Points follow the money.** Those earned, less those taken back, are what the unrefunded
  // money earns.
  claim @refunds.sum(refund => refund.points)
    == if @member is none {
      0
    } else {
      (@bill.total - @redeemed) / @yen_per_point
        - (@bill.total - @redeemed - @refunds.sum(refund => refund.yen)) / @yen_per_point
    }

pub Sale is store.Row

pub fn Sale.new(items: [Item], deals: [Deal], member: Card?, yen_per_point: Count) -> Sale {
  // What can come back is just what was billed.
  claim result.bill == lowest.bill(items, deals) and result.kept == items
  claim result.refunds.is_empty()
    and result.redeemed == 0
    and result.member == member
    and result.yen_per_point == yen_per_point

  // It spends just the coupons that gave a discount, and keeps every other deal for its returns.
  claim every code: Code { result.holds(code) == has_coupon(result.bill, code) }
  claim result.deals == deals.filter(deal => deal.coupon is not some(code) or result.holds(code))

  bill = lowest.bill(items, deals)
  Sale { member, bill, kept: items, deals: without_unused_coupons(deals, bill), yen_per_point }
}

// A coupon that gave no discount stays with the member, so it mustn't count in a later repricing.
fn without_unused_coupons(deals: [Deal], bill: Bill) -> List<Deal> {
  claim result == deals.filter(deal => deal.coupon is not some(code) or has_coupon(bill, code))

  used = Set.of(bill.coupons())
  deals.filter(deal => deal.coupon is not some(code) or used.has(code))
}

// How many points a member wants to pay with.
pub type Redemption = all | exactly(Size)

// Chooses how much of the total is paid in points, in place of any earlier choice.
pub fn Sale.redeem(edit self, wanted: Redemption, balance: Int) {
  proved require @member is not none
  require @refunds.is_empty()
  claim @differs_only_in_redeemed(old self)
  claim match wanted {
    :all => succeeds and @redeemed == max(min(@bill.total, balance), 0)
    :exactly(points) if points > @bill.total => fails Refusal.over_total
    :exactly(points) if points > max(balance, 0) => fails Refusal.not_enough_points
    :exactly(points) => succeeds and @redeemed == points
  }

  claim if fails { self == old self }

  points = match wanted {
    :all => max(min(@bill.total, balance), 0)
    :exactly(points) => points
  }

  if points > @bill.total { fail Refusal.over_total }
  check_points(points, balance)
  @redeemed = points
}

// A member who owes points can still pay with none.
pub fn check_points(points: Size, balance: Int) {
  if points > 0 and points > balance { fail Refusal.not_enough_points }
}

// The part of the total that's paid in money.
pub fn Sale.due(self) -> Yen { @bill.total - @redeemed }

pub fn Sale.change_from(self, tendered: Yen) -> Yen {
  if tendered < @due() { fail Refusal.not_enough }
  change = tendered - @due()
  if change > max_change { fail Refusal.too_much }
  change
}

pub fn Sale.refunded(self) -> Yen { @refunds.sum(refund => refund.yen) }

pub fn Sale.restored(self) -> Size { @refunds.sum(refund => refund.restored) }

// The money that was paid, and hasn't been refunded.
pub fn Sale.out_of_pocket(self) -> Yen {
  claim result == @bill.total - @redeemed - @refunds.sum(refund => refund.yen)

  @due() - @refunded()
}

// The points that were redeemed, and haven't been restored.
pub fn Sale.points_spent(self) -> Size {
  claim result == @redeemed - @refunds.sum(refund => refund.restored)

  @redeemed - @restored()
}

// What's still paid toward the kept items, in money and points together.
fn Sale.paid(self) -> Yen {
  claim result
    == @bill.total - @refunds.sum(refund => refund.yen) - @refunds.sum(refund => refund.restored)

  @out_of_pocket() + @points_spent()
}

fn Sale.points_for(self, yen: Yen) -> Size {
  if @member is none { 0 } else { yen / @yen_per_point }
}

// The points that this sale still earns, after its returns.
pub fn Sale.points(self) -> Size {
  claim never panics
  claim result == if @member is some(card) { @points_of(card) } else { 0 }

  @points_for(@out_of_pocket())
}

// What this sale and its returns have added to the member's balance.
pub fn Sale.net_points(self) -> Int {
  claim never panics
  claim result == if @member is some(card) { @points_of(card) - @points_spent_by(card) } else { 0 }

  @points() - @points_spent()
}

// The coupons that this sale has spent, and hasn't given back.
pub fn Sale.coupons(self) -> List<Code> {
  claim every code: Code { result.has(code) == @holds(code) }

  @deals.filter_map(deal => deal.coupon)
}

// Whether this is the same sale as `earlier`, with nothing undone. The store asks this of every
// change to a sale.
pub fn Sale.carries_on(self, earlier: Sale) -> Bool {
  if @refunds.first_items(earlier.refunds.size) != earlier.refunds { return false }
  added = @refunds[earlier.refunds.size..]

  @bill == earlier.bill
    and @redeemed == earlier.redeemed
    and @member == earlier.member
    and @yen_per_point == earlier.yen_per_point
    and added.all(new => @refunds.count(refund => refund.id == new.id) == 1)
    and is_part_of(@kept, earlier.kept)
    and @kept.size + added.sum(refund => refund.returned.size) == earlier.kept.size
    and @deals == deals_with(earlier.deals, @coupons())
}

// This is kept apart from `without_unused_coupons`, whose work it checks.
fn deals_with(deals: [Deal], coupons: [Code]) -> List<Deal> {
  claim result == deals.filter(deal => deal.coupon is not some(code) or coupons.has(code))

  codes = Set.of(coupons)
  deals.filter(deal => deal.coupon is not some(code) or codes.has(code))
}

fn is_part_of(part: [Item], whole: [Item]) -> Bool {
  claim result == every item in part { pricing.copies(part, item) <= pricing.copies(whole, item) }

  var spare = Map<Item, Int>()
  for done, item in whole {
    invariant every each: Item {
      (spare.get(each) else 0) == pricing.copies(whole[..done], each)
    }

    spare.get_or_insert(item, 0) += 1
  }

  for done, item in part {
    invariant every each: Item {
      (spare.get(each) else 0) == pricing.copies(whole, each) - pricing.copies(part[..done], each)
    }

    spare.get_or_insert(item, 0) -= 1
  }

  part.all(item => (spare.get(item) else 0) >= 0)
}

// ## Returns

pub data Repricing { kept: Bill, refund: Refund }

// Takes back one item for each product code, and refunds whatever the customer has paid beyond the
// price of the rest. Faulty items get what the receipt shows for them, if that's more, and a later
// return doesn't take that back. The refund goes back as points first, and then as money.
pub fn Sale.take_back(
  edit self,
  id: TransactionId,
  returned: [Sku],
  reason: Reason = :ordinary,
) -> Repricing {
  claim if fails { identical(self, old self) }
  claim if succeeds {
    @bill == old @bill
      and @redeemed == old @redeemed
      and @member == old @member
      and @yen_per_point == old @yen_per_point
      and result.refund.id == id
      and result.refund.returned == returned
      and result.refund.reason == reason
      and @refunds == old @refunds + [result.refund]
      and result.kept == lowest.bill(@kept, old @deals)
      and (result.refund.yen == 0 or result.refund.restored == old @points_spent())
  }

  spec follows_fault = any earlier in old @refunds { earlier.reason is :faulty }
  spec price_before = lowest.bill(old @kept, old @deals).total

  // **What a return is worth,** in money and points together.
  claim if succeeds {
    shown = (old self).shown_for(returned)
    overpaid = max(old @paid() - result.kept.total, 0)
    ordinary = if follows_fault {
      max(min(min(price_before - result.kept.total, shown), old @paid()), overpaid)
    } else {
      overpaid
    }

    result.refund.yen + result.refund.restored == match reason {
      :ordinary => ordinary
      :faulty => min(max(shown, ordinary), old @paid())
    }
  }

  // What's kept is repriced in the stated order too, through the deals that its bill is made from.
  claim if succeeds and (old self).has_slots_apart() {
    @has_slots_apart() and any mix: Mix {
      result.kept == pricing.price(@kept, mix.deals(old @deals))
        and pricing.follows_order(mix.deals(old @deals), result.kept.bundles, result.kept.singles)
    }
  }

  // Just the returned items leave, and nothing can come back more often than it was bought.
  claim if succeeds {
    without_items(old @kept, returned) returns rest and @kept == rest
  }

  claim succeeds
    == every sku in returned { returned.count(it => it == sku) <= units(old @kept, sku) }
  claim if succeeds {
    every sku: Sku {
      units(@kept, sku) == units(old @kept, sku) - returned.count(it => it == sku)
    }
  }

  // Under a new number, it's a change that the store accepts.
  claim if succeeds and not (old @refunds).any(earlier => earlier.id == id) {
    @carries_on(old self)
  }

  // The customer never ends up having paid more than the shelf prices of what they keep.
  claim if succeeds { @paid() <= @kept.sum(item => item.price) }

  // **A coupon comes back** just when no kept item uses it, and the payment covers the kept items.
  // After a faulty return, it's enough that their price hasn't risen.
  claim if succeeds {
    every code: Code {
      result.refund.coupons.has(code)
        == ((old self).holds(code)
          and not has_coupon(result.kept, code)
          and (result.kept.total <= old @paid()
            or (follows_fault and result.kept.total <= price_before)))
    }
  }

  // The sale holds on to the rest, and to every other deal, in the same order.
  claim if succeeds {
    every code: Code {
      @holds(code) == ((old self).holds(code) and not result.refund.coupons.has(code))
    }
  }

  claim if succeeds {
    @deals == (old @deals).filter(deal => deal.coupon is not some(code) or @holds(code))
  }

  // Nobody has a coupon back while it still discounts an item, or loses one by returning
  // everything.
  claim if succeeds {
    every code: Code {
      if has_coupon(result.kept, code) { @holds(code) }
    }
  }

  claim if succeeds and @kept.is_empty() {
    every code: Code { not @holds(code) }
  }

  kept = without_items(@kept, returned)
  prove if @has_slots_apart() {
    every deal in @deals { pricing.fits_one_slot_each(kept, deal.offer.slots) }
  }

  bill = lowest.bill(kept, @deals)
  covered = @covered()
  value = @return_value(returned, reason, bill.total, covered)

  // Breaking up a bundle can make fewer items cost more. The customer isn't charged for that, but
  // then hasn't paid the price without the coupons either, so doesn't get those back.
  deals = if bill.total <= covered { without_unused_coupons(@deals, bill) } else { @deals }

  // Showing this here, before the sale changes, keeps the proof quick.
  prove deals == @deals.filter(
    deal => deal.coupon is not some(code) or any held in deals { held.coupon == code }
  )

  still_spent = Set.of(deals.filter_map(deal => deal.coupon))
  restored = min(value, @points_spent())
  yen = value - restored
  refund = Refund {
    id,
    returned,
    yen,
    points: @points() - @points_for(@out_of_pocket() - yen),
    restored,
    coupons: @coupons().filter(code => not still_spent.has(code)),
    reason,
  }

  @kept = kept
  @deals = deals
  @refunds.push(refund)
  prove @refunds.first_items(old @refunds.size) == old @refunds
    and @refunds[old @refunds.size..] == [refund]
  prove @deals == (old @deals).filter(deal => deal.coupon is not some(code) or @holds(code))
  prove @deals == deals_with(old @deals, @coupons())
  prove is_part_of(@kept, old @kept)
  Repricing { kept: bill, refund }
}

fn Sale.has_faulty_return(self) -> Bool { @refunds.any(refund => refund.reason is :faulty) }

// How much of the kept items' price counts as settled. A fault may have left the customer paying
// less than that price, and they don't owe the difference.
fn Sale.covered(self) -> Yen {
  if @has_faulty_return() { max(lowest.bill(@kept, @deals).total, @paid()) } else { @paid() }
}

// What a return is worth, in money and points together, if the rest then cost `kept_price`.
fn Sale.return_value(self, returned: [Sku], reason: Reason, kept_price: Yen, covered: Yen) -> Yen {
  overpaid = max(@paid() - kept_price, 0)
  if reason is :ordinary and not @has_faulty_return() { return overpaid }

  // An earlier return may have been worth more than its own lines, and so have refunded part of
  // these. That part isn't refunded twice.
  nets = min(@receipt_value(returned), @paid())
  match reason {
    :ordinary => max(overpaid, min(nets, covered - kept_price))
    :faulty => max(overpaid, nets)
  }
}

// The nets of these items' lines, added up. Each item that comes back, for whatever reason, uses up
// its product's highest line that's left.
fn Sale.receipt_value(self, returned: [Sku]) -> Yen {
  claim result == @shown_for(returned)

  var back = @refunds.flat_map(refund => refund.returned), value = 0
  for done, sku in returned {
    invariant value == @shown_for(returned[..done])
    invariant every each: Sku {
      back.count(it => it == each) == @times_back(each) + returned[..done].count(it => it == each)
    }

    value += @bill.nets(sku)[back.count(it => it == sku)]
    back.push(sku)
  }

  value
}

fn without_items(items: [Item], skus: [Sku]) -> List<Item> {
  claim succeeds == every sku in skus { skus.count(it => it == sku) <= units(items, sku) }
  claim if succeeds {
    every sku: Sku {
      units(result, sku) == units(items, sku) - skus.count(it => it == sku)
    }
  }

  claim if succeeds {
    result.size + skus.size == items.size
      and every item: Item { pricing.copies(result, item) <= pricing.copies(items, item) }
  }

  var rest = copy items
  for done, sku in skus {
    invariant every each: Sku {
      units(rest, each) == units(items, each) - skus[..done].count(it => it == each)
    }

    at = rest.find_where(item => item.sku == sku) else fail Refusal.not_returnable
    _ = rest.remove(at)
  }

  rest
}
