// Chooses a customer's bill. An offer that comes early in the stated order can take the items of a
// better one, so a card or a coupon only counts where it doesn't raise the total.
part proofs/lowest

import ./offers { Item }
import ./pricing { Bill, Deal }

// Returns the lowest of four bills: with the members' offers, without them, and then the same two
// with the coupons. A tie goes to the earliest. Every other register waits while this runs, so a
// bill that has the same deals as an earlier one isn't worked out again.
pub fn bill(items: [Item], deals: [Deal]) -> Bill {
  // **The lowest bill wins,** and of several that are as low, the earliest.
  claim every mix: Mix { result.total <= pricing.price(items, mix.deals(deals)).total }
  claim any winner: Mix {
    result == pricing.price(items, winner.deals(deals)) and every mix: Mix {
      if mix.place < winner.place { result.total < pricing.price(items, mix.deals(deals)).total }
    }
  }

  // It follows the stated order through the deals that it was made from, and misses none of them.
  claim if every deal in deals { pricing.fits_one_slot_each(items, deal.offer.slots) } {
    any mix: Mix {
      result == pricing.price(items, mix.deals(deals))
        and pricing.follows_order(mix.deals(deals), result.bundles, result.singles)
        and pricing.misses_no_bundle(mix.deals(deals), result.singles)
    }
  }

  // The rest of what `price` claims holds too, whichever bill wins.
  claim every item: Item {
    result.bundles.sum(bundle => pricing.copies_in_bundle(bundle, item))
        + pricing.copies(result.singles, item)
      == pricing.copies(items, item)
  }

  claim every bundle in result.bundles {
    any deal in deals { pricing.is_earned(bundle, deal) }
  }

  claim pricing.uses_coupons_once(deals, result.bundles)
  claim result.total <= items.sum(item => item.price)
  claim if items.is_empty() { result.bundles.is_empty() }

  proof { mixes_are_filters(deals) }
  var won = with_or_without_card(items, deals.filter(deal => deal.coupon is none))
  if not deals.all(deal => deal.coupon is none) {
    won = lower(won, with_or_without_card(items, deals))
  }

  // Naming the winner lets the proof use what `price` claims of that one bill.
  spec winner: Mix = if won.total == pricing.price(items, Mix.member.deals(deals)).total {
    :member
  } else if won.total == pricing.price(items, Mix.guest.deals(deals)).total {
    :guest
  } else if won.total == pricing.price(items, Mix.member_with_coupons.deals(deals)).total {
    :member_with_coupons
  } else {
    :guest_with_coupons
  }

  proof { claims_carry_over(won, winner, items, deals) }
  won
}

fn with_or_without_card(items: [Item], deals: [Deal]) -> Bill {
  spec guests = deals.filter(deal => not is_for_members(deal))
  claim result == lower(pricing.price(items, deals), pricing.price(items, guests))

  proof if not deals.any(deal => is_for_members(deal)) {
    filter_all(deals, deal => not is_for_members(deal))
  }

  with_card = pricing.price(items, deals)
  if not deals.any(deal => is_for_members(deal)) { return with_card }
  lower(with_card, pricing.price(items, deals.filter(deal => not is_for_members(deal))))
}

fn is_for_members(deal: Deal) -> Bool { deal.offer.audience is :members }

fn lower(take earlier: Bill, take later: Bill) -> Bill {
  if later.total < earlier.total { later } else { earlier }
}

// ## Terms for the claims

// What each of the four bills is made from, besides the offers for everyone.
pub table Mix         | place: Int | has_member_offers: Bool | has_coupons: Bool {
  member              | 1          | true                    | false
  guest               | 2          | false                   | false
  member_with_coupons | 3          | true                    | true
  guest_with_coupons  | 4          | false                   | true
}

pub spec fn Mix.deals(self, all: [Deal]) -> [Deal] {
  all.filter(deal => {
    (@has_member_offers or deal.offer.audience is not :members)
      and (@has_coupons or deal.coupon is none)
  })
}
