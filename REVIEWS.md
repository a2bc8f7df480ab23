# Reviews

## 2027-01-07, at ce46edd (faulty returns)
**No bug found.** All of this ran against the built server.

- About 25,000 sales and 49,000 returns, half of them faulty, agreed with a separate model written
  for this review. They used 636 random catalogs, with ties, free items, coupons and points, and
  with kills and catalog changes between a sale and its returns.
- 16 registers shared one member's coupons and points and each other's receipts, through 12 kills
  and stops. No confirmed sale or refund was lost, and the balance and coupons matched the receipts.
- Strangers, repeats, half-sent lines, odd numbers and words, and catalogs with mistakes or unusual
  Japanese names were each refused or handled rightly.
- Baskets of 1,000 items and 1,000 coupons, 5,000 offers, and 1,000 returns on one sale all worked.
- A linked data folder opens, and a second server on one is refused. If it's removed or replaced
  while in use, `PAY` gets `BYE store_failed`. For files cut short, see 6.

### For the owner to decide
The first four follow the ticket or NOTES.md. The first five use the sample catalog.

1. **A faulty item can get less than its line** (the open question in NOTES.md). Buy a pudding and a
   daifuku with c1, for 330. A faulty pudding gets 220, and then a faulty daifuku gets 110 and not
   its 160. She has had all 330 back, so the limit looks right.
2. **A later ordinary return takes back what the fault gave.** Buy three salmon and a barley tea, for
   460. A faulty salmon gets 117. The unopened tea, whose line is 110, then gets 0. In the other
   order she gets 227 in all. README.md's advice on the order can't help if she comes on two days.
3. **A coupon can stay spent on a faulty item.** Buy three salmon and a daifuku with c1, for 460.
   Return a salmon as faulty (117), and then the daifuku as faulty (110). She keeps no dessert, but
   c1 is still `coupon_spent`.
4. **She can have a coupon's saving and the coupon too.** Buy a pudding, a daifuku and a salmon with
   c1, for 510. An ordinary return of the pudding gets 220. A faulty daifuku then gets 160 and c1.
   She keeps a 180 yen salmon for 130, and can use c1 again.
5. **Repeating a payment with a coupon can ask for more money.** Pay 170 for a pudding with c1, and
   let that be saved just after the repeat's `OPEN`. The repeat gets `coupon_spent`, a total of 220,
   and `not_enough` for `PAY 170`. Only `PAY 220` gets `duplicate`. README.md tells a register to
   take no more money and `OPEN` again when this happens with points, but not with a coupon.
6. **After a crash, a data file that's cut short can lose sales with no warning.** Save 50 sales,
   kill the server, and cut `state.1` to half of what's written in it. The server started with
   `DATA_THERE=1`, logged nothing about it, and had 10 sales. After a clean stop, it refuses the same
   cut. This is how the store starts, and takes outside damage such as an unfinished copy. README.md
   says nothing about backups.
7. **The one second for a total holds for the tested catalog, and not for all.** With 1,000 coupons
   for 1,000 different offers that each ask for 1,001 items, a full basket took over 8 seconds. With
   a members' offer as well, the connection was dropped. Other registers wait for a total. No real
   catalog is likely to come near this.
