// The chain's products and offers, which are read from a file at startup.
part proofs/catalog

import json { Json }
import ./lowest { Mix }
import ./names { Code, OfferId, Sku, Tag }
import ./offers { Count, Item, Offer, Price }
import ./pricing { Deal }
import ./refusal { Refusal }

// A name is sent at the end of a line, so it may have spaces but no line breaks.
type ProductName = Text where is_printable(it), "must be one line of text"

fn is_printable(text: Str) -> Bool {
  not text.is_blank() and not text.char_list().any(c => c.is_unsafe_to_print())
}

pub data Product is Json { sku: Sku, name: ProductName, price: Price, tags: List<Tag> = [] }

pub fn Product.item(self) -> Item { Item { sku: @sku, price: @price, tags: @tags } }

pub data CatalogFile is Json { yen_per_point: Count, products: List<Product>, offers: List<Offer> }

pub type Catalog {
  pub readonly yen_per_point: Count,
  products: Map<Sku, Product>,
  offers: List<Offer>,  // In the order that they apply.
}
  claim every sku, product in @products { product.sku == sku }
  claim every id: OfferId { @offers.count(offer => offer.id == id) <= 1 }

  // No product fits two slots of one offer, which the proof of the stated order depends on.
  claim every offer in @offers {
    every _, product in @products { pricing.fits_one_slot(product.tags, offer.slots) }
  }

pub type Mistake =
  | repeated_product(Sku)
  | repeated_offer(OfferId)
  | unused_tag(OfferId, Tag)
  | overlapping_slots(OfferId, Sku)

pub Mistake is Shown {
  fn text(self) -> Text {
    match self {
      :repeated_product(sku) => "the product {sku} is listed twice"
      :repeated_offer(offer) => "the offer {offer} is listed twice"
      :unused_tag(offer, tag) => "the offer {offer} needs the tag {tag}, which no product has"
      :overlapping_slots(offer, sku) => "the product {sku} fits two slots of the offer {offer}"
    }
  }
}

pub fn Catalog.new(file: CatalogFile) -> Catalog {
  // It has the file's products, and the file's offers in the same order.
  claim if succeeds {
    result.offers == file.offers
      and result.yen_per_point == file.yen_per_point
      and every product in file.products { result.products.get(product.sku) == product }
  }

  var products = Map<Sku, Product>(), offer_ids = Set<OfferId>()
  for product in file.products {
    invariant every _, listed in products { file.products.has(listed) }

    if products.has(product.sku) { fail Mistake.repeated_product(product.sku) }
    products[product.sku] = product
  }

  for offer in file.offers {
    if not offer_ids.add(offer.id) { fail Mistake.repeated_offer(offer.id) }
    check_slots(offer, file.products)
  }

  Catalog { yen_per_point: file.yen_per_point, products, offers: file.offers }
}

// Pricing fills one slot at a time. If a product fit two of them, the first could take the only
// item that the second can use, and the customer would miss a bundle.
fn check_slots(offer: Offer, products: [Product]) {
  claim if succeeds {
    every product in products { pricing.fits_one_slot(product.tags, offer.slots) }
  }

  for slot in offer.slots {
    if not products.any(product => product.tags.has(slot.tag)) {
      fail Mistake.unused_tag(offer.id, slot.tag)
    }
  }

  for product in products {
    if offer.slots.count(slot => product.tags.has(slot.tag)) > 1 {
      fail Mistake.overlapping_slots(offer.id, product.sku)
    }
  }
}

pub fn Catalog.product(self, sku: Sku) -> Product {
  @products.get(sku) else fail Refusal.unknown_product
}

pub data Coupon { code: Code, offer: OfferId }

pub fn Catalog.check_coupon_offer(self, id: OfferId) {
  if not @offers.any(offer => offer.id == id and offer.audience is :coupon) {
    fail Refusal.unknown_offer
  }
}

// Returns what this customer is entitled to, in the chain's order. A sale keeps its deals for later
// returns, so those that have nothing to do with its items are left out.
pub fn Catalog.deals(self, items: [Item], is_member: Bool, coupons: [Coupon]) -> List<Deal> {
  claim result == @offers.flat_map(offer => deals_of(offer, items, is_member, coupons))

  // A guest never gets a member's offer, and nobody gets a coupon's offer without its coupon.
  claim every deal in result {
    @offers.has(deal.offer) and match deal.coupon {
      some(code) =>
        deal.offer.audience is :coupon and coupons.has(Coupon { code, offer: deal.offer.id })
      none => deal.offer.audience is :everyone or (deal.offer.audience is :members and is_member)
    }
  }

  // A coupon that was shown once gives one deal at most.
  claim every code: Code {
    result.count(deal => deal.coupon == code) <= coupons.count(coupon => coupon.code == code)
  }

  tags = Set.of(items.flat_map(item => item.tags))
  var deals = List<Deal>()
  for done, offer in @offers {
    invariant deals == @offers[..done].flat_map(each => deals_of(each, items, is_member, coupons))

    spec before = deals
    if not offer.slots.all(slot => tags.has(slot.tag)) { continue }
    match offer.audience {
      :everyone => deals.push(Deal { offer })
      :members => if is_member { deals.push(Deal { offer }) }
      :coupon => for shown, coupon in coupons {
        invariant deals == before + coupon_deals(offer, coupons[..shown])

        if coupon.offer == offer.id { deals.push(Deal { offer, coupon: coupon.code }) }
      }
    }

    prove deals == before + deals_of(offer, items, is_member, coupons)
  }

  prove every code: Code {
    deals.count(deal => deal.coupon == code) <= coupons.count(coupon => coupon.code == code)
  } by {
    one_deal_per_coupon(@offers, items, is_member, coupons, code)
  }

  deals
}

// Each of the four bills has just the deals of a customer who showed that much.
pub proof fn Catalog.mixes_match(self, items: [Item], is_member: Bool, coupons: [Coupon]) {
  spec entitled = @deals(items, is_member, coupons)
  claim Mix.member.deals(entitled) == @deals(items, is_member, [])
  claim Mix.guest.deals(entitled) == @deals(items, false, [])
  claim Mix.member_with_coupons.deals(entitled) == entitled
  claim Mix.guest_with_coupons.deals(entitled) == @deals(items, false, coupons)

  mix_of_offers(@offers, :member, items, is_member, coupons)
  mix_of_offers(@offers, :guest, items, is_member, coupons)
  mix_of_offers(@offers, :guest_with_coupons, items, is_member, coupons)
}

// ## Terms for the claims

pub spec fn Catalog.sells(self, item: Item) -> Bool {
  @products.get(item.sku) is some(product)
    and item.price == product.price
    and item.tags == product.tags
}

spec fn deals_of(offer: Offer, items: [Item], is_member: Bool, coupons: [Coupon]) -> [Deal] {
  if any slot in offer.slots { not items.any(item => item.tags.has(slot.tag)) } { return [] }
  match offer.audience {
    :everyone => [Deal { offer }]
    :members => if is_member { [Deal { offer }] } else { [] }
    :coupon => coupon_deals(offer, coupons)
  }
}

spec fn coupon_deals(offer: Offer, coupons: [Coupon]) -> [Deal] {
  coupons
    .filter(coupon => coupon.offer == offer.id)
    .map(coupon => Deal { offer, coupon: coupon.code })
}
