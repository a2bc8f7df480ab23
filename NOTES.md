# Notes

## Open questions
SPEC.md is a short brief, so these were decided here. The owner may want otherwise.

- **What if the kept items cost more than was paid?** Return one of three 160-yen rice balls that
  were sold at three for 300, and the other two reprice to 320. The refund is then 0, and the
  customer is never asked for more. A refund is never taken back either, so a series of returns can
  give more than one return of the same items, though never more than was paid.
- **What if the stated order isn't the cheapest?** The order wins. So a member offer or a coupon
  that the chain lists before a better bundle can raise a total. With the sample catalog, three
  salmon, a green tea and a pudding cost a member 790 yen and a guest 680. A member could instead be
  charged the lower of the two.
- **Can a refund be more than the returned item's price?** Yes, if the rest then make a better
  bundle. A member pays 570 yen for three salmon and a 110-yen barley tea, and gets 220 back for the
  tea. A cap at the shelf price would leave her paying 460 for salmon that sell at 350.
- **Should every register see every receipt's coupon codes?** It does, by `RECEIPT`. A code only
  works with its owner's card number, which a receipt doesn't show. The codes could be left out, but
  then a register that missed a `REFUND` reply couldn't say which coupons came back.
- **May two tokens have one register's name?** Yes, which lets a token be replaced gradually. But two
  tills with one name share their numbers, so one could take the other's `duplicate` to mean that its
  own sale was saved. The server could refuse to start instead.
- **Does a coupon stack with a bundle?** No. A coupon unlocks one bundle, which has its own place in
  the stated order, and its items count toward no other.
- **Does a return give a coupon back?** Yes, once no kept item uses it, and what the customer has
  paid covers the kept items without it. If another kept item fits the coupon, it moves there.
- **Can points be spent?** Not here. The brief only speaks of adjusting them.
- **What about consumption tax?** Prices include it, and a receipt doesn't break it out.

## Rules that must always hold
1. No item of mine counts toward two bundles, and none is left off or charged twice.
2. The lines of my receipt add up to its total, in whole yen, and none is below zero.
3. If I walk away without paying, I still have my coupons.
4. A coupon discounts only one sale, unless a return has given it back.
5. However I split my returns, I never get back more than I paid. If I return everything, I get all
   of it.
6. I keep just the points that the money I'm still out of pocket earns.
7. A payment or refund that was confirmed is never lost, and trying again never records it twice.
8. I get the offers that I'm entitled to, in the stated order, and a coupon makes only one bundle.
9. I pay the total that I was shown, and I'm refunded what I was quoted.
10. Nobody else can spend my coupons or get my points.

## Other rules
- A basket has one member. To change the card, or anything after a total, cancel and send it again.
- Another member's coupon is refused as unknown, so a reply doesn't give away whose it is.
- Of several coupons for one offer, those shown first are spent first and given back last.
- Coupons have no dates. One stops working when its offer leaves the catalog, though it still
  counts in the returns of a sale that spent it.
- A return has no deadline, and needs only the receipt and not the member's card.
- A return's number only has to be new for its receipt. Sales and returns are numbered apart.
- A canceled or abandoned sale or return leaves its number free.
