// Compares sales and returns with a plain model, over generated catalogs. The model is written from
// README.md, counts units instead of moving items, and calls none of the code.
import ./catalog { Catalog, CatalogFile, Coupon, Product }
import ./names { Card, Code, Number, OfferId, Register, Sku, Tag, TransactionId }
import ./offers { Audience, Offer, Slot }
import ./reply
import ./sales { older_sale, Reason, Sale }

// There are six products, two of each kind. The even ones are also tagged "new", across the kinds.
type ProductIndex = Int where 0 <= it < 6
type Tens = Int where 0 <= it <= 12  // With few amounts, ties and useless offers are common.
type Wanted = Int where 0 <= it <= 2

data PlainOffer {
  audience: Audience,
  per_kind: [Wanted; 3],  // If these are all 0, the offer is for two new products.
  is_fixed_price: Bool,
  tens: Tens,
  coupons: Wanted,  // How many coupons for it a member shows.
}

data World { tens: [Tens; 6], offers: List<PlainOffer>, is_member: Bool }

fn World.price(self, product: Int) -> Int { @tens[product] * 17 }

fn PlainOffer.amount(self) -> Int { @tens * 10 }

fn PlainOffer.slots(self) -> List<(Text, Int)> {
  var slots = List<(Text, Int)>()
  for kind, count in @per_kind {
    if count > 0 { slots.push(("kind-{kind}", count)) }
  }

  if slots.is_empty() { [("new", 2)] } else { slots }
}

fn tags_of(product: Int) -> List<Text> {
  if product % 2 == 0 { ["kind-{product / 2}", "new"] } else { ["kind-{product / 2}"] }
}

// The codes of the coupons that are shown for an offer, in the order that they're shown. That isn't
// their sorted order.
fn World.shown(self, index: Int) -> List<Text> {
  offer = @offers[index]
  count = if @is_member and offer.audience is :coupon { offer.coupons } else { 0 }
  List.filled_by(count, n => "{index}-{9 - n}")
}

// ## The model

// `rows` is the bill as a register is sent it.
data Priced {
  total: Int = 0,
  rows: List<Text> = [],
  lines: List<PlainLine> = [],
  bundles: Int = 0,
  coupons: List<Text> = [],
}

data PlainLine { product: Int, net: Int }

// `units` has a count for each product, and `coupons` has the codes that may be used.
fn plain_lowest(world: World, units: [Int], coupons: [Text]) -> Priced {
  if not world.is_member { return plain_price(world, units, [:everyone], []) }
  bills: List<Priced> = [
    plain_price(world, units, [:everyone, :members], []),
    plain_price(world, units, [:everyone], []),
    plain_price(world, units, [:everyone, :members, :coupon], coupons),
    plain_price(world, units, [:everyone, :coupon], coupons),
  ]

  bills.first_where(bill => bills.all(other => bill.total <= other.total))
    else panic("one of them is the lowest")
}

// One bill, from just the offers for these audiences.
fn plain_price(world: World, units: [Int], audiences: [Audience], coupons: [Text]) -> Priced {
  var left = copy units, bill = Priced {}
  dearest_first = List.filled_by(6, it => it).sorted_by(product => -world.price(product))
  for index, offer in world.offers {
    if not audiences.has(offer.audience) { continue }
    var codes = world.shown(index).filter(code => coupons.has(code))
    while offer.audience is not :coupon or not codes.is_empty() {
      var after = copy left, picked = List<Int>(), missing = 0
      for (tag, count) in offer.slots() {
        var needed = count
        for product in dearest_first.filter(it => tags_of(it).has(tag)) {
          taken = min(needed, after[product])
          after[product] -= taken
          needed -= taken
          picked.grow_by(taken, product)
        }

        missing += needed
      }

      shelf = picked.sum(product => world.price(product))
      cost = if offer.is_fixed_price { offer.amount() } else { max(shelf - offer.amount(), 0) }
      if missing > 0 or cost >= shelf { break }
      left = after
      code: Text? = if offer.audience is :coupon { codes.remove(0) } else { none }
      bill.add_bundle(world, index, code, picked, shelf - cost)
    }
  }

  for product, count in left {
    for _ in 0..count { bill.add_line(world, product, 0, "") }
  }

  bill
}

fn Priced.add_bundle(
  edit self,
  world: World,
  offer: Int,
  coupon: Text?,
  picked: [Int],
  saving: Int,
) {
  @bundles += 1
  var heading = "BUNDLE {@bundles} offer=offer-{offer} saving={saving}"
  if coupon is some(code) {
    heading.add(" coupon={code}")
    @coupons.push(code)
  }

  @rows.push(heading)

  // The lines so far have their proportion of the saving, rounded down.
  shelf = picked.sum(product => world.price(product))
  var given = 0
  for at, product in picked {
    due = saving * picked[..at + 1].sum(it => world.price(it)) / shelf
    @add_line(world, product, due - given, " bundle={@bundles}")
    given = due
  }
}

fn Priced.add_line(edit self, world: World, product: Int, discount: Int, ending: Str) {
  price = world.price(product)
  @total += price - discount
  @lines.push(PlainLine { product, net: price - discount })
  @rows.push(
    "LINE product-{product} price={price} discount={discount} net={price - discount}{ending}"
  )
}

// Crosses out the product's highest line, and returns its net.
fn use_up(edit lines: List<PlainLine>, product: Int) -> Int {
  at = lines.find_max_by(line => if line.product == product { line.net } else { -1 })
  lines.remove(at else panic("each unit has a line")).net
}

// ## The real thing

fn sku_of(product: Int) -> Sku { Sku("product-{product}") }

fn real_sale(world: World, scanned: [ProductIndex], is_older: Bool = false) -> Sale {
  products = List.filled_by(6, at => Product {
    sku: sku_of(at),
    name: "A product",
    price: world.price(at),
    tags: tags_of(at).map(tag => Tag(tag)),
  })

  var chain_offers = List<Offer>(), coupons = List<Coupon>()
  for index, offer in world.offers {
    id = OfferId("offer-{index}")
    chain_offers.push(Offer {
      id,
      audience: offer.audience,
      slots: offer.slots().map(((tag, count)) => Slot { tag: Tag(tag), count }),
      reward: if offer.is_fixed_price { :price(offer.amount()) } else { :off(offer.amount()) },
    })

    // Coupons for later offers are shown first, which mustn't change the order of the offers.
    coupons = world.shown(index).map(code => Coupon { code: Code(code), offer: id }) + coupons
  }

  on_sale = Catalog(CatalogFile { yen_per_point: 30, products, offers: chain_offers })
  items = scanned.map(product => on_sale.product(sku_of(product)).item())
  member: Card? = if world.is_member { Card("hana") } else { none }
  deals = on_sale.deals(items, world.is_member, coupons)
  if is_older { older_sale(items, deals, member, 30) } else { Sale(items, deals, member, 30) }
}

fn texts(codes: [Code]) -> List<Text> { codes.map(code => "{code}") }

// Each unit is bought, and then comes back on one of four visits.
type Visit = Int where 0 <= it < 4

type Balance = Int where -50 <= it <= 1_000  // This covers some totals, and part of others.

test "a sale and its returns agree with the model" (
  world: World,
  units: List<(ProductIndex, Visit)>,
  balance: Balance,
  drawn_reasons: [Reason; 4],
) {
  fault_first = [Reason.faulty, :ordinary, drawn_reasons[2], :ordinary]
  reasons = each([Reason.ordinary; 4], fault_first, drawn_reasons)
  is_older = world.is_member and each(false, true)  // It was saved when there was only one bill.
  var sale = real_sale(world, units.map(unit => unit.0), is_older)
  var kept = List.filled_by(6, product => units.count(unit => unit.0 == product))
  shown = List.filled_by(world.offers.size, index => world.shown(index)).flat_map(it => it)
  sold = if is_older {
    plain_price(world, kept, Audience.all, shown)
  } else {
    plain_lowest(world, kept, shown)
  }

  var redeemed = 0
  if world.is_member and not is_older and each(false, true) {
    sale.redeem(:all, balance)
    redeemed = balance.clamp(0, sold.total)
  }

  // `paid` counts both money and points. The points go back first, so the money is all of the rest.
  due = sold.total - redeemed
  var paid = sold.total, coupons = copy sold.coupons, lines = copy sold.lines
  expect sale.due() == due
  expect sale.bill.total == paid
  expect reply.total(sale).rows == sold.rows
  expect texts(sale.coupons()) == coupons

  for visit in 0..4 {
    returned = units.filter(unit => unit.1 == visit).map(unit => unit.0)
    before = plain_lowest(world, kept, coupons).total
    var nets = 0
    for product in returned {
      kept[product] -= 1
      nets += use_up(edit lines, product)
    }

    repriced = plain_lowest(world, kept, coupons)
    paid_before = paid
    coupons_before = copy coupons
    if repriced.total <= paid {
      paid = repriced.total
      coupons = repriced.coupons
    }

    if reasons[..visit].has(:faulty) {
      paid = min(paid, paid_before - min(min(before - repriced.total, nets), paid_before))
      if repriced.total <= max(before, paid_before) { coupons = repriced.coupons }
    }

    // This stops at 0, since nobody gets back more than they paid.
    if reasons[visit] is :faulty { paid = min(paid, max(paid_before - nets, 0)) }

    id = TransactionId { register: Register("east"), number: Number("{visit}") }
    outcome = sale.take_back(id, returned.map(product => sku_of(product)), reasons[visit])
    expect outcome.kept.total == repriced.total
    (money_before, money) = (min(paid_before, due), min(paid, due))
    expect outcome.refund.yen == money_before - money
    expect outcome.refund.restored == (paid_before - money_before) - (paid - money)
    expect reply.quote(sale, outcome).rows == repriced.rows
    expect texts(outcome.refund.coupons) == coupons_before.filter(code => not coupons.has(code))
    expect texts(sale.coupons()) == coupons
    expect outcome.refund.points == if world.is_member { money_before / 30 - money / 30 } else { 0 }
    expect sale.points_earned() == if world.is_member { money / 30 } else { 0 }
  }

  expect sale.refunded() == due and sale.restored() == redeemed and sale.coupons().is_empty()
}

test "the order of scanning doesn't change a bill" (world: World, scanned: List<ProductIndex>) {
  expect real_sale(world, scanned).bill == real_sale(world, scanned.sorted()).bill
}
