# Notes

## Open questions
None.

## Rules that must always hold
1. No item of mine counts toward two bundles, and none is left off or charged twice.
2. The lines of my receipt add up to its total, in whole yen, and none is below zero.
3. If I walk away without paying, I still have my coupons.
4. A coupon discounts only one sale, unless a return has given it back.
5. However I split or mix my returns, I get back no more money than I paid and no more points than I
   redeemed. If I return everything, I get all of both.
6. A sale earns just the points that the money I'm still out of pocket earns. My balance is always
   what my sales still earn, less the points that I've redeemed and not had back.
7. A payment or refund that was confirmed is never lost, and trying again never records it twice.
8. Every bill that I'm shown, for a sale or a return, follows the stated order through the offers
   that it was made from. I'm entitled to those offers, and a coupon makes only one bundle.
9. I pay the total that I was shown, in money and the points that I chose, and I'm refunded what I
   was quoted.
10. Nobody else can spend my coupons or get my points.
11. With my card, I never pay more than a guest would for the same basket.
12. Showing coupons never costs me more than showing none, and if they don't lower my total, I keep
    them all.
13. No payment takes points that I don't have, however many registers try at once, and an abandoned
    basket takes none. Only a return can take my balance below zero.
14. Marking a return as faulty never gets me less from it than leaving it unmarked.
15. Once my sale is saved, a repeat of it is never shown a new amount to pay.
16. No payment gives more than 10,000 yen in change.

## Other rules
- A sale that was saved before members got the lowest of four bills keeps its bill and refunds. Its
  later returns are repriced by the new rule, so the first may also refund what the card had cost.
- A basket has one member. To change the card, or anything after a total, cancel and send it again.
- Another member's coupon is refused as unknown, so a reply doesn't give away whose it is.
- Of several coupons for one offer, those shown first are spent first and given back last.
- Coupons have no dates. One stops working when its offer leaves the catalog, though it still
  counts in the returns of a sale that spent it.
- A return has no deadline, and needs only the receipt and not the member's card.
- A return's number only has to be new for its receipt. Sales and returns are numbered apart, but
  faulty and ordinary returns share their numbers.
- The register's word that an item is faulty is enough. To change the mark, cancel and begin again.
- A canceled or abandoned sale or return leaves its number free.
- A blank line ends a silence like any other, so the 15 minutes start again. A line over 1,024 bytes
  gets `BYE line_too_long`, even if it's blank.
- `PAY` waits for whatever is being saved before it answers, even if it then refuses the tender.
- `REDEEM all` chooses a number of points when it's sent. `PAY` takes that number, even if the
  balance has grown since.

### The owner's decisions
- If the kept items cost more than was paid, nothing is charged, and an ordinary return's refund is 0
  unless the sale has had a faulty return. A refund is never taken back either, so a series of
  returns can give more than one return of the same items, though never more than was paid.
- A faulty return is worth the nets of its items' lines on the receipt, or what an ordinary return of
  them is worth if that's more. It never gets more than is still paid.
- Once a sale has had a faulty return, an ordinary one is worth the least of what it takes off the
  kept items' price, its lines' nets and what's still paid. If what's still paid less the price of
  what's kept is more, it's worth that. This goes for saved sales too, whose refunds don't change.
- Each item that comes back, faulty or not, uses up its product's line with the highest net that's
  left. Returns that were saved before they could be faulty count as ordinary.
- A refund may be more than the returned item's price, as when the rest then make a better bundle.
- Any register may see a receipt's coupon codes.
- Two tokens may share a register's name, so that a token can be replaced. They share its numbers.
- Coupons don't stack with bundles. A coupon unlocks one bundle, which has its own place in the
  stated order, and its items count toward no other.
- A return gives a coupon back once the bill for what's kept doesn't use it, and what the customer
  has paid covers that bill. After a faulty return, it's enough that the return doesn't raise the
  kept items' price. Until then the coupon stays spent, and may move to another kept item.
- A faulty return gives back the same coupons as an ordinary one, even if its refund leaves the kept
  items' bill short, or an earlier refund included the coupon's saving.
- A point is worth one yen toward a sale. Points are a way to pay, and no discount, so they change
  no bill, line or coupon. Only money earns points, and those that a sale earns can't pay for it.
- A return counts points as payment, for its value and for the coupons that it gives back. The value
  goes back as points until all that the sale redeemed are restored, and only the rest as money.
- A member gets the same refund whatever her balance, which may then go below zero. She can still
  shop with money, and what she earns pays it off.
- Prices include consumption tax, and the register breaks it out from each line's net.
- A backup needs the server to be stopped. The server needn't detect that a damaged folder has lost
  sales.
- No audit of a data folder is wanted, and it's enough that the run-time check on points is tested.
