// A basket that's being scanned. It belongs to its connection and is never saved, so abandoning it
// leaves no trace.
import ./catalog { Catalog, Coupon }
import ./lowest { Mix }
import ./names { Card, Code, Sku, TransactionId }
import ./offers { Item }
import ./pricing
import ./refusal { Refusal }
import ./sales { Sale }

const max_items = 1_000
const max_coupons = 1_000

pub type Basket {
  pub readonly id: TransactionId,
  items: List<Item> = [],
  pub readonly member: Card? = none,
  coupons: List<Coupon> = [],
}
  claim every code: Code { @coupons.count(coupon => coupon.code == code) <= 1 }
  claim @member is not none or @coupons.is_empty()

pub fn Basket.new(id: TransactionId) -> Basket { Basket { id } }

pub fn Basket.add(edit self, item: Item) {
  claim succeeds == (old @items.size < 1_000)
  claim self == if succeeds { Basket { ..old self, items: old @items + [item] } } else { old self }

  if @items.size >= max_items { fail Refusal.basket_full }
  @items.push(item)
}

pub fn Basket.void(edit self, sku: Sku) {
  // One of the named product is taken out, and nothing else changes.
  claim succeeds == (old @items).any(item => item.sku == sku)
  claim self == Basket { ..old self, items: @items }
  claim if succeeds {
    any at, item in old @items { item.sku == sku and @items == (old @items).without(at) }
  } else {
    @items == old @items
  }

  at = @items.find_where(item => item.sku == sku) else fail Refusal.not_scanned
  _ = @items.remove(at)
}

pub fn Basket.set_member(edit self, card: Card) {
  if @member is not none { fail Refusal.has_member }
  @member = card
}

pub fn Basket.add_coupon(edit self, coupon: Coupon) {
  proved require @member is not none
  claim self
    == if succeeds { Basket { ..old self, coupons: old @coupons + [coupon] } } else { old self }

  if @coupons.any(shown => shown.code == coupon.code) { fail Refusal.duplicate }
  if @coupons.size >= max_coupons { fail Refusal.basket_full }
  @coupons.push(coupon)
}

pub fn Basket.total(self, catalog: Catalog) -> Sale {
  proved require @is_from(catalog)
  claim succeeds == not @items.is_empty()
  claim if succeeds {
    result.kept == @items and result.member == @member and result.has_slots_apart()
  }

  // The bill is the lowest of the four, out of all that this customer is entitled to. It follows
  // the chain's order, through the deals that it was made from.
  spec entitled = catalog.deals(@items, @member is not none, @coupons)
  claim if succeeds { result.bill == lowest.bill(@items, entitled) }
  claim if succeeds {
    any mix: Mix {
      result.bill == pricing.price(@items, mix.deals(entitled))
        and pricing.follows_order(mix.deals(entitled), result.bill.bundles, result.bill.singles)
    }
  }

  // A member earns points at the catalog's rate.
  claim if succeeds and @member is some(card) {
    result.credit_to(card) == result.bill.total / catalog.yen_per_point
  }

  // No coupon makes two bundles.
  claim if succeeds {
    every code: Code {
      result.bill.bundles.count(bundle => bundle.coupon == code) <= 1
    }
  }

  if @items.is_empty() { fail Refusal.nothing_scanned }
  deals = catalog.deals(@items, @member is not none, @coupons)
  Sale(@items, deals, @member, catalog.yen_per_point)
}

// **With a card, nobody pays more than a guest would** for the same items.
pub proof fn a_card_never_costs_more(catalog: Catalog, basket: Basket, guest: Basket) {
  require basket.is_from(catalog), guest.is_from(catalog)
  require guest.items == basket.items, guest.member is none
  claim if basket.total(catalog) returns sale and guest.total(catalog) returns guest_sale {
    sale.bill.total <= guest_sale.bill.total
  }

  catalog.mixes_match(basket.items, basket.member is not none, basket.coupons)
  catalog.mixes_match(guest.items, guest.member is not none, guest.coupons)
}

// **Coupons never cost more than showing none,** and are all kept unless they lower the total.
pub proof fn coupons_never_cost_more(catalog: Catalog, basket: Basket, plain: Basket) {
  require basket.is_from(catalog), plain.is_from(catalog)
  require plain.items == basket.items, plain.member == basket.member, plain.coupons.is_empty()
  claim if basket.total(catalog) returns sale and plain.total(catalog) returns plain_sale {
    sale.bill.total < plain_sale.bill.total
      or (sale.bill == plain_sale.bill and every code: Code { not sale.holds(code) })
  }

  catalog.mixes_match(basket.items, basket.member is not none, basket.coupons)
  catalog.mixes_match(plain.items, plain.member is not none, plain.coupons)
}

pub spec fn Basket.is_from(self, catalog: Catalog) -> Bool {
  every item in @items { catalog.sells(item) }
}
