// Lemmas for the proof that the lowest bill wins.
part of lowest

proof fn mixes_are_filters(deals: [Deal]) {
  spec plain = deals.filter(deal => deal.coupon is none)
  claim identical(Mix.member.deals(deals), plain)
  claim identical(Mix.guest.deals(deals), plain.filter(deal => not is_for_members(deal)))
  claim identical(Mix.member_with_coupons.deals(deals), deals)
  claim identical(
    Mix.guest_with_coupons.deals(deals),
    deals.filter(deal => not is_for_members(deal)),
  )
  claim if deals.all(deal => deal.coupon is none) { identical(plain, deals) }
}

// What `price` claims in terms of one mix's deals is true in terms of all of them.
proof fn claims_carry_over(won: Bill, mix: Mix, items: [Item], deals: [Deal]) {
  require identical(won, pricing.price(items, mix.deals(deals)))
  claim if every deal in deals { pricing.fits_one_slot_each(items, deal.offer.slots) } {
    pricing.follows_order(mix.deals(deals), won.bundles, won.singles)
      and pricing.misses_no_bundle(mix.deals(deals), won.singles)
  }

  claim every item: Item {
    won.bundles.sum(bundle => pricing.copies_in_bundle(bundle, item))
        + pricing.copies(won.singles, item)
      == pricing.copies(items, item)
  }

  claim every bundle in won.bundles {
    any deal in deals { pricing.is_earned(bundle, deal) }
  }

  claim pricing.uses_coupons_once(deals, won.bundles)
}
