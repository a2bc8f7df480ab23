# Reviews

## 2027-01-07, at ce46edd (faulty returns)
**No bug found.** All of this ran against the built server.

- About 25,000 sales and 49,000 returns, half of them faulty, agreed with a separate model written
  for this review. They used 636 random catalogs, with ties, free items, coupons and points, and
  with kills and catalog changes between a sale and its returns.
- 16 registers shared one member's coupons and points and each other's receipts, through 12 kills
  and stops. No confirmed sale or refund was lost, and the balance and coupons matched the receipts.
- Strangers, repeats, half-sent lines, odd numbers and words, and catalogs with mistakes or unusual
  Japanese names were each refused or handled rightly.
- Baskets of 1,000 items and 1,000 coupons, 5,000 offers, and 1,000 returns on one sale all worked.
- A linked data folder opens, and a second server on one is refused. If it's removed or replaced
  while in use, `PAY` gets `BYE store_failed`. For files cut short, see 6.

### For the owner to decide
The first four follow the ticket or NOTES.md. The first five use the sample catalog.

1. **A faulty item can get less than its line** (the open question in NOTES.md). Buy a pudding and a
   daifuku with c1, for 330. A faulty pudding gets 220, and then a faulty daifuku gets 110 and not
   its 160. She has had all 330 back, so the limit looks right.
2. **A later ordinary return takes back what the fault gave.** Buy three salmon and a barley tea, for
   460. A faulty salmon gets 117. The unopened tea, whose line is 110, then gets 0. In the other
   order she gets 227 in all. README.md's advice on the order can't help if she comes on two days.
3. **A coupon can stay spent on a faulty item.** Buy three salmon and a daifuku with c1, for 460.
   Return a salmon as faulty (117), and then the daifuku as faulty (110). She keeps no dessert, but
   c1 is still `coupon_spent`.
4. **She can have a coupon's saving and the coupon too.** Buy a pudding, a daifuku and a salmon with
   c1, for 510. An ordinary return of the pudding gets 220. A faulty daifuku then gets 160 and c1.
   She keeps a 180 yen salmon for 130, and can use c1 again.
5. **Repeating a payment with a coupon can ask for more money.** Pay 170 for a pudding with c1, and
   let that be saved just after the repeat's `OPEN`. The repeat gets `coupon_spent`, a total of 220,
   and `not_enough` for `PAY 170`. Only `PAY 220` gets `duplicate`. README.md tells a register to
   take no more money and `OPEN` again when this happens with points, but not with a coupon.
6. **After a crash, a data file that's cut short can lose sales with no warning.** Save 50 sales,
   kill the server, and cut `state.1` to half of what's written in it. The server started with
   `DATA_THERE=1`, logged nothing about it, and had 10 sales. After a clean stop, it refuses the same
   cut. This is how the store starts, and takes outside damage such as an unfinished copy. README.md
   says nothing about backups.
7. **The one second for a total holds for the tested catalog, and not for all.** With 1,000 coupons
   for 1,000 different offers that each ask for 1,001 items, a full basket took over 8 seconds. With
   a members' offer as well, the connection was dropped. Other registers wait for a total. No real
   catalog is likely to come near this.

## 2027-01-07, at 097545e (upgrades, real disk faults, growth and unusual clients)
**No bug found.** This looked where the review above didn't, and all of it ran against built servers.

- One data folder went through five builds, from the first (29749da) to this one, with kills and
  stops between them. Its 75,000 sales and 59,000 returns agreed with a separate model of totals,
  refunds, points and coupons, and no upgrade changed a receipt. That includes real sales from before
  there were four bills. Each older build refused the final folder, and left it whole.
- The server's own writes and syncs were made to fail, stall or end in a kill, while 12 connections
  raced and repeated sales and returns. Nothing confirmed was lost or recorded twice. A repeat that
  waited behind a failing first try got `BYE store_failed`, and not `duplicate`.
- Table files that were cut short, swapped or missing, and a damaged or older journal, each stopped
  the server from starting. For damage inside a table, see 2. Nested data folders stayed apart.
- 758,000 sales in 256 MB, and 289,000 in 64 MB, each took under 0.1 s. After a kill, every receipt
  was there, and their points added up to the 20,000 members' balances.
- 2,000 connections that were reset just after `PAY` and then repeated made 2,000 sales. A `PAY` or
  `REFUND` with no line ending wasn't run. 100 clients that never read, 3,000 silent strangers and a
  full listener held up no register. A basket left for 15 minutes kept its coupon and its number.
- Malformed token settings, and catalogs in Shift JIS or UTF-16, were refused at startup. A byte
  order mark and CRLF work. A hand-over to a second process kept a payment made during it.

### For the owner to decide
The seven cases above still stand, since the code hasn't changed.

1. **An empty line drops the basket.** `OPEN 5`, `SCAN tuna` and then an empty line get
   `BYE unknown_command`. So does a full-width space after a command's word. Nothing is charged or
   spent, but a register that sends a spare line ending has to send its whole basket again.
2. **Damage inside a table file doesn't stop a start, and only a backup cures it.** With 149 bits
   flipped in one, the server started, and 14 of 4,055 lookups got `BYE store_failed`. None got a
   wrong answer. The log says that saving will stop too, until the file is restored. Each start also
   logs that there's no backup, and README.md doesn't say how to take one.
3. **A very large catalog slows every restart.** 50,000 products and 3,000 offers took 14 s to start,
   and a new price needs a restart. 5,000 products and 300 offers took 0.1 s.
4. **A basket within README.md's limits can be too large to save.** With 600 tags of 64 letters on a
   product, 1,000 of it get `BYE store_failed` at `PAY`, and nothing is saved. With 100 such tags it
   works. No real catalog is likely to come near this.
