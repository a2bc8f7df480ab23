// Lemmas for the proof that the lowest bill wins.
part of lowest

proof fn mixes_are_filters(deals: [Deal]) {
  spec plain = deals.filter(deal => deal.coupon is none)
  claim identical(Mix.member.deals(deals), plain)
  claim identical(Mix.guest.deals(deals), plain.filter(deal => not is_for_members(deal)))
  claim identical(Mix.member_with_coupons.deals(deals), deals)
  claim identical(
    Mix.guest_with_coupons.deals(deals),
    deals.filter(deal => not is_for_members(deal)),
  )
  claim if deals.all(deal => deal.coupon is none) { identical(plain, deals) }
}

proof fn mix_is_part(mix: Mix, deals: [Deal]) {
  claim every deal in mix.deals(deals) { deals.has(deal) }
  claim every code: Code {
    mix.deals(deals).count(deal => deal.coupon == code) <= deals.count(deal => deal.coupon == code)
  }
}
