// Helpers for the tests of this module's parts.
import ./samples { id_of }

fn give_back(edit sale: Sale, skus: Str, reason: Reason = :ordinary) -> Refund {
  id = id_of("r{sale.refunds.size}")
  sale.take_back(id, skus.words().map(sku => Sku(sku)), reason).refund
}

// A sale as it was saved before members got the lowest of four bills: one bill from all the deals.
pub fn older_sale(items: [Item], deals: [Deal], member: Card?, yen_per_point: Count) -> Sale {
  bill = pricing.price(items, deals)
  Sale { member, bill, kept: items, deals: without_unused_coupons(deals, bill), yen_per_point }
}
