# Notes

## Open questions
None.

## Rules that must always hold
1. Each of my items is on just one line, so none counts toward two bundles. The lines add up to my
   total, in whole yen, and none is below zero.
2. Every bill that I'm shown, for a sale or a return, follows the stated order through the offers
   that it was made from. I'm entitled to those offers, and a coupon makes only one bundle.
3. With my card, I never pay more than a guest would for the same basket. Showing coupons never costs
   me more than showing none, and if they don't lower my total, I keep them all.
4. If I walk away without paying, I still have my coupons and my points.
5. I pay the total that I was shown, in money and the points that I chose, and I'm refunded what I
   was quoted.
6. No payment gives more than 10,000 yen in change.
7. A payment or refund that was confirmed is never lost, and trying again never records it twice.
   Once my sale is saved, a repeat of it is never shown a new amount to pay.
8. Nobody else can spend my coupons or get my points.
9. A coupon discounts only one sale, unless a return has given it back.
10. A sale earns just the points that the money I'm still out of pocket earns. My balance is always
    what my sales still earn, less the points that I've redeemed and not had back.
11. No payment takes points that I don't have, however many registers try at once. Only a return can
    take my balance below zero.
12. However I split or mix my returns, I get back no more money than I paid and no more points than I
    redeemed. If I return everything, I get all of both.
13. Marking a return as faulty never gets me less from it than leaving it unmarked.

## Other rules
- Two tokens may share a register's name, so that a token can be replaced. They share its numbers.
- A blank line ends a silence like any other, so the 15 minutes start again.
- Prices include consumption tax, and the register breaks it out from each line's net.
- To change a basket's card, a return's mark or anything that has been totaled, cancel and begin again.
- A return's number only has to be new for its receipt. Sales and returns are numbered apart, but
  faulty and ordinary returns share their numbers. One that's canceled or abandoned leaves its number
  free.
- Of several coupons for one offer, those shown first are spent first and given back last.
- Coupons have no dates. One stops working while its offer is out of the catalog.
- `REDEEM all` chooses a number of points when it's sent. `PAY` takes that number, even if the
  balance has grown since.
- `PAY` waits for whatever is being saved before it answers, even if it then refuses the tender.
- A return has no deadline, and needs only the receipt and not the member's card. The register's word
  that an item is faulty is enough.
- A refund may be more than the returned item's price, as when the rest then make a better bundle.
- If the kept items cost more than was paid, nothing is charged, and no refund is taken back. So a
  series of returns can give more than one return of the same items.
- A faulty return gives a coupon back even if its refund leaves the kept items' bill short, or an
  earlier refund included the coupon's saving.
