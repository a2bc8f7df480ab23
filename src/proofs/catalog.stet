// A lemma for the proofs of the catalog.
part of catalog

proof fn one_deal_per_coupon(
  listed: [Offer],
  items: [Item],
  is_member: Bool,
  coupons: [Coupon],
  code: Code,
) {
  require every id: OfferId { listed.count(offer => offer.id == id) <= 1 }
  claim listed
      .flat_map(offer => deals_of(offer, items, is_member, coupons))
      .count(deal => deal.coupon == code)
    <= coupons.count(
      coupon => coupon.code == code and listed.any(offer => offer.id == coupon.offer)
    )

  if listed.last() is some(last) {
    rest = listed[..listed.size - 1]
    one_deal_per_coupon(rest, items, is_member, coupons, code)
    prove deals_of(last, items, is_member, coupons).count(deal => deal.coupon == code)
      <= coupons.count(coupon => coupon.code == code and coupon.offer == last.id)
    prove coupons.count(
      coupon => coupon.code == code and listed.any(offer => offer.id == coupon.offer)
    )
      == coupons.count(
        coupon => coupon.code == code and rest.any(offer => offer.id == coupon.offer)
      ) + coupons.count(coupon => coupon.code == code and coupon.offer == last.id)
  }
}
