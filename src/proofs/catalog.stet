// Lemmas for the proofs of the catalog.
part of catalog

proof fn one_deal_per_coupon(
  listed: [Offer],
  items: [Item],
  is_member: Bool,
  coupons: [Coupon],
  code: Code,
) {
  require every id: OfferId { listed.count(offer => offer.id == id) <= 1 }
  claim listed
      .flat_map(offer => deals_of(offer, items, is_member, coupons))
      .count(deal => deal.coupon == code)
    <= coupons.count(
      coupon => coupon.code == code and listed.any(offer => offer.id == coupon.offer)
    )

  if listed.last() is some(last) {
    rest = listed[..listed.size - 1]
    one_deal_per_coupon(rest, items, is_member, coupons, code)
    prove deals_of(last, items, is_member, coupons).count(deal => deal.coupon == code)
      <= coupons.count(coupon => coupon.code == code and coupon.offer == last.id)
    prove coupons.count(
      coupon => coupon.code == code and listed.any(offer => offer.id == coupon.offer)
    )
      == coupons.count(
        coupon => coupon.code == code and rest.any(offer => offer.id == coupon.offer)
      ) + coupons.count(coupon => coupon.code == code and coupon.offer == last.id)
  }
}

proof fn mix_of_offers(
  listed: [Offer],
  mix: Mix,
  items: [Item],
  is_member: Bool,
  coupons: [Coupon],
) {
  spec has_card = is_member and mix.has_member_offers
  spec shown = if mix.has_coupons { coupons } else { [] }
  claim mix.deals(listed.flat_map(offer => deals_of(offer, items, is_member, coupons)))
    == listed.flat_map(offer => deals_of(offer, items, has_card, shown))

  if listed.last() is some(last) {
    mix_of_offers(listed[..listed.size - 1], mix, items, is_member, coupons)
    prove mix.deals(deals_of(last, items, is_member, coupons))
      == deals_of(last, items, has_card, shown)
  }
}
