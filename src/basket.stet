// A basket that's being scanned. It belongs to its connection and is never saved, so abandoning it
// leaves no trace.
import ./catalog { Catalog, Coupon }
import ./names { Card, Sku, TransactionId }
import ./offers { Item }
import ./refusal { Refusal }
import ./sales { Sale }

const max_items = 1_000
const max_coupons = 1_000

pub type Basket {
  pub readonly id: TransactionId,
  items: List<Item> = [],
  pub readonly member: Card? = none,
  coupons: List<Coupon> = [],
}

pub fn Basket.new(id: TransactionId) -> Basket { Basket { id } }

pub fn Basket.add(edit self, item: Item) {
  claim succeeds == (old @items.size < 1_000)
  claim self == if succeeds { Basket { ..old self, items: old @items + [item] } } else { old self }

  if @items.size >= max_items { fail Refusal.basket_full }
  @items.push(item)
}

pub fn Basket.void(edit self, sku: Sku) {
  // One of the named product is taken out, and nothing else changes.
  claim succeeds == (old @items).any(item => item.sku == sku)
  claim self == Basket { ..old self, items: @items }
  claim if succeeds {
    any at, item in old @items { item.sku == sku and @items == (old @items).without(at) }
  } else {
    @items == old @items
  }

  at = @items.find_where(item => item.sku == sku) else fail Refusal.not_scanned
  _ = @items.remove(at)
}

pub fn Basket.set_member(edit self, card: Card) {
  if @member is not none { fail Refusal.has_member }
  @member = card
}

pub fn Basket.add_coupon(edit self, coupon: Coupon) {
  if @coupons.any(shown => shown.code == coupon.code) { fail Refusal.duplicate }
  if @coupons.size >= max_coupons { fail Refusal.basket_full }
  @coupons.push(coupon)
}

pub fn Basket.total(self, catalog: Catalog) -> Sale {
  if @items.is_empty() { fail Refusal.nothing_scanned }
  deals = catalog.deals(@items, @member is not none, @coupons)
  Sale(@items, deals, @member, catalog.yen_per_point)
}
