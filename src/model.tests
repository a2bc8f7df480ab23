// Compares sales and returns with a plain model, over generated catalogs. The model is written from
// README.md, counts units instead of moving items, and calls none of the code.
import ./catalog { Catalog, CatalogFile, Coupon, Product }
import ./names { Card, Code, Number, OfferId, Register, Sku, Tag, TransactionId }
import ./offers { Audience, Offer, Slot }
import ./sales { Sale }

// There are six products, two of each kind. The even ones are also tagged "new", across the kinds.
type ProductIndex = Int where 0 <= it < 6
type Tens = Int where 0 <= it <= 12  // With few amounts, ties and useless offers are common.
type Wanted = Int where 0 <= it <= 2

data PlainOffer {
  audience: Audience,
  per_kind: [Wanted; 3],  // If these are all 0, the offer is for two new products.
  is_fixed_price: Bool,
  tens: Tens,
  coupons: Wanted,  // How many coupons for it a member shows.
}

data World { tens: [Tens; 6], offers: List<PlainOffer>, is_member: Bool }

fn World.price(self, product: Int) -> Int { @tens[product] * 17 }

fn PlainOffer.amount(self) -> Int { @tens * 10 }

fn PlainOffer.slots(self) -> List<(Text, Int)> {
  var slots = List<(Text, Int)>()
  for kind, count in @per_kind {
    if count > 0 { slots.push(("kind-{kind}", count)) }
  }

  if slots.is_empty() { [("new", 2)] } else { slots }
}

fn tags_of(product: Int) -> List<Text> {
  if product % 2 == 0 { ["kind-{product / 2}", "new"] } else { ["kind-{product / 2}"] }
}

// ## The model

data Priced { total: Int, coupons_used: List<Int> }

// `units` has a count for each product, and `coupons` has one for each offer.
fn plain_price(world: World, units: [Int], coupons: [Int]) -> Priced {
  var left = copy units, total = 0, coupons_used = List.filled(world.offers.size, 0)
  dearest_first = List.filled_by(6, it => it).sorted_by(product => -world.price(product))
  for index, offer in world.offers {
    if offer.audience is not :everyone and not world.is_member { continue }
    while offer.audience is not :coupon or coupons_used[index] < coupons[index] {
      var after = copy left, shelf = 0, missing = 0
      for (tag, count) in offer.slots() {
        var needed = count
        for product in dearest_first.filter(it => tags_of(it).has(tag)) {
          taken = min(needed, after[product])
          after[product] -= taken
          needed -= taken
          shelf += taken * world.price(product)
        }

        missing += needed
      }

      cost = if offer.is_fixed_price { offer.amount() } else { max(shelf - offer.amount(), 0) }
      if missing > 0 or cost >= shelf { break }
      left = after
      total += cost
      if offer.audience is :coupon { coupons_used[index] += 1 }
    }
  }

  for product, count in left { total += count * world.price(product) }

  Priced { total, coupons_used }
}

// ## The real thing

fn sku_of(product: Int) -> Sku { Sku("product-{product}") }

fn real_sale(world: World, scanned: [ProductIndex]) -> Sale {
  products = List.filled_by(6, at => Product {
    sku: sku_of(at),
    name: "A product",
    price: world.price(at),
    tags: tags_of(at).map(tag => Tag(tag)),
  })

  var chain_offers = List<Offer>(), coupons = List<Coupon>()
  for index, offer in world.offers {
    id = OfferId("offer-{index}")
    chain_offers.push(Offer {
      id,
      audience: offer.audience,
      slots: offer.slots().map(((tag, count)) => Slot { tag: Tag(tag), count }),
      reward: if offer.is_fixed_price { :price(offer.amount()) } else { :off(offer.amount()) },
    })

    if world.is_member and offer.audience is :coupon {
      for n in 0..offer.coupons {
        coupons.push(Coupon { code: Code("{index}-{n}"), offer: id })
      }
    }
  }

  on_sale = Catalog(CatalogFile { yen_per_point: 30, products, offers: chain_offers })
  items = scanned.map(product => on_sale.product(sku_of(product)).item())
  member: Card? = if world.is_member { Card("hana") } else { none }
  Sale(items, on_sale.deals(items, world.is_member, coupons), member, 30)
}

// Each unit is bought, and then comes back on one of four visits.
type Visit = Int where 0 <= it < 4

test "a sale and its returns agree with the model" (
  world: World,
  units: List<(ProductIndex, Visit)>,
) {
  var sale = real_sale(world, units.map(unit => unit.0))
  var kept = List.filled_by(6, product => units.count(unit => unit.0 == product))
  sold = plain_price(world, kept, world.offers.map(offer => Int(offer.coupons)))
  var paid = sold.total, coupons = copy sold.coupons_used
  expect sale.bill.total == paid
  expect sale.coupons().size == coupons.sum()

  for visit in 0..4 {
    returned = units.filter(unit => unit.1 == visit).map(unit => unit.0)
    for product in returned { kept[product] -= 1 }

    repriced = plain_price(world, kept, coupons)
    paid_before = paid
    coupons_before = coupons.sum()
    if repriced.total <= paid {
      paid = repriced.total
      coupons = repriced.coupons_used
    }

    id = TransactionId { register: Register("east"), number: Number("{visit}") }
    outcome = sale.take_back(id, returned.map(product => sku_of(product)))
    expect outcome.kept.total == repriced.total
    expect outcome.refund.yen == paid_before - paid
    expect outcome.refund.coupons.size == coupons_before - coupons.sum()
    expect sale.points() == if world.is_member { paid / 30 } else { 0 }
  }

  expect sale.refunded() == sold.total and sale.coupons().is_empty()
}

test "the order of scanning doesn't change a bill" (world: World, scanned: List<ProductIndex>) {
  expect real_sale(world, scanned).bill == real_sale(world, scanned.sorted()).bill
}
