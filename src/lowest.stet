// Chooses a customer's bill. An offer that comes early in the stated order can take the items of a
// better one, so a card or a coupon only counts where it doesn't raise the total.
import ./offers { Item }
import ./pricing { Bill, Deal }

// Returns the lowest of four bills: with the members' offers, without them, and then the same two
// with the coupons. A tie goes to the earliest. Every other register waits while this runs, so a
// bill that has the same deals as an earlier one isn't worked out again.
pub fn bill(items: [Item], deals: [Deal]) -> Bill {
  without_coupons = with_or_without_card(items, deals.filter(deal => deal.coupon is none))
  if deals.all(deal => deal.coupon is none) { return without_coupons }
  lower(without_coupons, with_or_without_card(items, deals))
}

fn with_or_without_card(items: [Item], deals: [Deal]) -> Bill {
  with_card = pricing.price(items, deals)
  if not deals.any(deal => is_for_members(deal)) { return with_card }
  lower(with_card, pricing.price(items, deals.filter(deal => not is_for_members(deal))))
}

fn is_for_members(deal: Deal) -> Bool { deal.offer.audience is :members }

fn lower(take earlier: Bill, take later: Bill) -> Bill {
  if later.total < earlier.total { later } else { earlier }
}
