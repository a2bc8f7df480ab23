# Loyalty checkout dialogue
This is a TCP server for a convenience store chain's registers. It leads a register through scanning,
member offers and payment, and works out fair refunds when bundled items come back. It saves the
members, their coupons and their sales on disk.

## Running it
Build it with `stet build`, and then start it from the project's folder:

    export REGISTER_TOKENS=shibuya-1:sample-register-token OFFICE_TOKENS=office:sample-office-token
    tmp/main --listen 127.0.0.1:7400 --catalog catalog.json --data data

Each variable holds `name:token` pairs, separated by commas. Give each register a name of its own.
Use long random tokens, and a private network or a tunnel, since connections aren't encrypted.

After the first run, set `DATA_THERE=1`, so that a missing data folder stops the server from starting.
Otherwise it starts with no members, coupons or sales. To stop the server, send it SIGTERM.

## A sale and a return
This example begins with a new data folder.

Connect with a tool such as `nc 127.0.0.1 7400`, and send the lines marked `>`. First the head office
enrolls a member, and gives her a coupon:

    > HELLO sample-office-token
    OK office
    > ENROLL hana
    OK office
    > ISSUE c1 hana dessert-coupon
    OK office

On another connection, a register sells her lunch, and later takes back the tea. That breaks up her
lunch set, so she gets 60 yen and not 140.

    > HELLO sample-register-token
    OK ready
    > OPEN 1001
    OK scanning
    > SCAN salmon
    OK scanning price=180 name=紅しゃけおにぎり
    > SCAN tuna
    OK scanning price=150 name=ツナマヨおにぎり
    > SCAN green-tea
    OK scanning price=140 name=緑茶 600ml
    > SCAN pudding
    OK scanning price=220 name=なめらかプリン
    > MEMBER hana
    OK scanning balance=0
    > COUPON c1
    OK scanning offer=dessert-coupon
    > TOTAL
    BUNDLE 1 offer=lunch-set saving=80
    LINE salmon price=180 discount=30 net=150 bundle=1
    LINE tuna price=150 discount=26 net=124 bundle=1
    LINE green-tea price=140 discount=24 net=116 bundle=1
    BUNDLE 2 offer=dessert-coupon saving=50 coupon=c1
    LINE pudding price=220 discount=50 net=170 bundle=2
    OK paying total=560 points=5
    > PAY 1000
    OK ready receipt=shibuya-1/1001 change=440
    > RETURN 1002 shibuya-1/1001
    OK returning
    > SCAN green-tea
    OK returning price=140
    > TOTAL
    BUNDLE 1 offer=dessert-coupon saving=50 coupon=c1
    LINE pudding price=220 discount=50 net=170 bundle=1
    LINE salmon price=180 discount=0 net=180
    LINE tuna price=150 discount=0 net=150
    OK refunding kept=500 refund=60 points=0
    > REFUND
    OK ready refund=60 points=0

Next time, she pays for part of a rice ball with her 5 points.

    > OPEN 1003
    OK scanning
    > SCAN tuna
    OK scanning price=150 name=ツナマヨおにぎり
    > MEMBER hana
    OK scanning balance=5
    > TOTAL
    LINE tuna price=150 discount=0 net=150
    OK paying total=150 points=1
    > REDEEM all
    OK paying redeemed=5 due=145 points=1
    > PAY 200
    OK ready receipt=shibuya-1/1003 change=55 redeemed=5

## The protocol
A request is one line of words. After sign-in, a line that's empty, or has only spaces and tabs, is
skipped with no reply. A reply may begin with `BUNDLE`, `LINE` and `REFUND` rows, and ends with one of
these lines:
- `OK stage key=value …` accepts the request, and its stage says what may be sent next.
- `ERR stage reason` refuses the request, and nothing has changed.
- `BYE reason` says that the connection is closing. Any open basket or return is abandoned.

| Stage | Request | What it does | Next stage |
|-|-|-|-|
| | `HELLO token` | Signs in | ready or office |
| office | `ENROLL card` | Adds a member | |
| office | `ISSUE code card offer` | Gives a member a coupon | |
| office, ready | `POINTS card` | Shows a member's balance | |
| office, ready | `RECEIPT register/number` | Shows a sale and its refunds | |
| ready | `SCAN sku` | Checks a price | |
| ready | `OPEN number` | Opens a basket | scanning |
| scanning | `SCAN sku`, `VOID sku` | Adds or takes out one item | |
| scanning | `MEMBER card`, then `COUPON code` | Shows the card, and any coupons | |
| scanning | `TOTAL` | Prices the basket, and freezes it | paying |
| paying | `REDEEM n`, `REDEEM all` | Chooses how many points to pay with | |
| paying | `PAY yen` | Saves the sale, spends its coupons and redeemed points, and adds those earned | ready |
| ready | `RETURN number register/number` | Begins a return against a receipt | returning |
| ready | `RETURN number register/number faulty` | The same, with all of its items marked as faulty | returning |
| returning | `SCAN sku`, `VOID sku` | Adds or takes out one returned item | |
| returning | `TOTAL` | Reprices what's kept, and quotes the refund | refunding |
| refunding | `REFUND` | Saves the return. `coupons=` lists any that are given back | ready |
| scanning, paying, returning, refunding | `CANCEL` | Abandons the basket or return | ready |

The register takes and pays out the money itself, and numbers its own sales and returns.

### Reasons for `ERR`
| Reason | What it means |
|-|-|
| `bad_arguments` | The command has the wrong number of arguments, or a malformed one. |
| `out_of_turn` | The command isn't allowed at this stage. |
| `duplicate` | That card, code or number has been used already, or the basket has that coupon. |
| `unknown_product` | The catalog has no such product. |
| `unknown_member` | No member has that card. |
| `unknown_coupon` | There's no such coupon, or it's another member's. |
| `unknown_offer` | The catalog has no such offer for coupons, or no longer has. |
| `unknown_receipt` | No sale has been saved under that register and number. |
| `basket_full` | The basket has 1,000 items already, or 1,000 coupons. |
| `not_scanned` | There's no such item to void. |
| `nothing_scanned` | There's nothing to total. |
| `has_member` | The basket has a member already. |
| `needs_member` | A coupon or points can only be used after `MEMBER`. |
| `coupon_spent` | A sale has spent the coupon. If this answers `PAY`, cancel and start again. |
| `over_total` | `REDEEM` asks for more points than the total. |
| `not_enough_points` | The balance doesn't cover the points. If this answers `PAY`, send another `REDEEM`, and pay. |
| `not_enough` | The payment is less than what's due. |
| `too_much` | The change would be over 10,000 yen, the largest banknote. |
| `not_returnable` | That item wasn't in the sale, or has been scanned or returned as often as it was bought. |
| `stale` | Another return was saved on this sale after this one began. Cancel, and start again. |

If several apply, `bad_arguments` comes first, and then `out_of_turn`. Once a sale is saved under a
basket's number, that basket's `TOTAL`, `REDEEM` and `PAY` get `duplicate` ahead of all the rest. Next,
`REDEEM` checks for `needs_member`, `over_total` and `not_enough_points`, in that order, and `PAY` for
`not_enough`, `too_much`, `coupon_spent` and `not_enough_points`.

### Reasons for `BYE`
| Reason | What it means |
|-|-|
| `not_signed_in` | The first line wasn't `HELLO` with a good token, or the client has made too many wrong tries. |
| `unknown_command` | The line doesn't begin with a command. A second `HELLO` gets this too. |
| `line_too_long` | A line after sign-in was over 1,024 bytes, even if it was blank, or the first was too long for any token. |
| `idle` | The client was silent for 15 minutes, or took over 30 seconds to send one line. |
| `busy` | The server has no room for this connection. |
| `shutting_down` | The server is stopping. |
| `store_failed` | The data couldn't be read or saved, and the request may or may not have taken effect. |

### When a reply is lost
**To repeat any payment** whose `PAY` got `BYE` or no reply, take no more money, and connect again:
1. Send the same dialogue with the same number, and go on past a `COUPON` that's refused. If the first
   try used points, send `REDEEM n` with its `redeemed=`. End with the same `PAY`.
2. Stop if `OPEN`, `TOTAL`, `REDEEM` or `PAY` gets `duplicate`. The first try was saved, so the customer
   has paid. `CANCEL` any open basket, and `RECEIPT` shows the sale.
3. Stop if one of those shows a new amount, or gets another refusal. The first try hasn't been saved,
   and something else has changed her coupons, her points or the prices. Settle the sale with her as
   usual, under the same number.

If `REFUND` gets `BYE` or no reply, repeat its dialogue with the same number too, and with `faulty` if
it had that word. There `duplicate` comes from `RETURN` or `REFUND`.

A first try may still be on its way to disk when the second begins. So `unknown_receipt`, or an
accepted `OPEN` or `RETURN`, doesn't show that it was lost, and it may be why `COUPON` gets
`coupon_spent`. Keep the same number until `PAY` or `REFUND` is accepted, or it's called a duplicate.

## Prices and offers
The catalog is read at startup, and catalog.json is a sample. An offer is for `everyone`, for
`members` or for a `coupon`. Its slots each ask for a count of items with a tag, and no product may
fit two slots of one offer. Its reward is a `price` for them together, or an amount `off`.

A guest's bill is made from the offers for everyone. A member gets the lowest of these four bills,
and a tie goes to the earliest:
1. The offers for everyone and for members.
2. The offers for everyone.
3. The offers for everyone and for members, and the coupons shown.
4. The offers for everyone, and the coupons shown.

No other order or mix is tried, so showing just some of the coupons can be cheaper than showing all.

- On each bill, its offers apply in the catalog's order, each to the items that are left. An offer
  repeats while it can be filled and saves something, but a coupon makes only one bundle. So
  coupons don't stack with other offers.
- A slot takes the dearest items that fit, with ties going to the first product code.
- A bundle's saving is spread over its items in proportion to their prices.
- `TOTAL` shows only the bill that won, and a payment spends only the coupons on it.

## Points
A member earns a point for each whole `yen_per_point` of money that she pays and hasn't had refunded.
She can spend her points on a later sale, at one yen each. They're a way to pay and not a discount, so
the bill and its coupons stay as they were.

- `REDEEM all` chooses the lesser of the total and the balance, and never less than 0.
- A later `REDEEM` replaces an earlier one, and `REDEEM 0` undoes it.
- Nothing is reserved, so `PAY` checks the balance again.
- If a sale redeems points, its `PAY` and `RECEIPT` show `redeemed=`, and its returns and `RECEIPT` show
  `restored=`. Other sales have neither field.

## Returns
A return reprices what the customer keeps, with the prices, offers and points rate of the sale, and
the coupons that the sale still holds. What's kept gets the lowest of the four bills, which needn't be
the one that won at the sale. `TOTAL` shows that bill, and its price as `kept=`.

The rules use three more amounts:
- *Still paid* is what was paid in money and points, less what earlier returns gave back.
- *Before* is the price of what was kept before this return, with the coupons that the sale then held.
- *The nets* are the `net=` of the returned items' lines on the receipt, added up. Each item that comes
  back, faulty or not, uses up its product's highest line that's left.

### What a return is worth
**An ordinary return** is worth what's still paid less `kept=`, and never less than 0.

**A faulty return** is worth its nets, or what an ordinary return would be worth if that's more. Had the
tea above been off, `RETURN 1002 shibuya-1/1001 faulty` would have given her 116 yen and not 60. It
never gets more than is still paid, which can be less than its nets if an earlier return was worth
more than its own. Its row on `RECEIPT` ends with `reason=faulty`, and no other reply shows the mark.
Any other word in place of `faulty` gets `bad_arguments`.

**An ordinary return after a faulty one** doesn't take back what the fault gave. It's worth the least of
three amounts: before less `kept=`, its nets, and what's still paid. If the ordinary rule gives more,
it's worth that instead.

### What goes back
**Points go back first,** until all that the sale redeemed are restored, and only the rest goes back as
money. In a reply, `restored=` is those points, `refund=` is just the money, and `points=` is the earned
points that the member loses. `RECEIPT` adds up the first two, as `restored=` and `refunded=`.

Returning goods whose points have been spent can leave a balance below zero, as in `balance=-5`. The
refund is the same, and the member can still shop with money. What she earns later pays it off.

**A coupon goes back** once the bill for what's kept doesn't use it, provided that `kept=` is at most
what was still paid before this return. If the sale already has a faulty return, it's enough that
`kept=` is at most before. Until then the coupon stays spent, and may move to another kept item. A
faulty return gives back the same coupons as an ordinary one would.

## Limits
- Names, codes and numbers have 1 to 64 letters, digits, `-` or `_`.
- A basket holds up to 1,000 items and 1,000 coupons, and a price is at most 10,000,000 yen.
- A full basket with coupons for 1,000 different offers that it can't fill takes seconds to total,
  while other registers wait. It can take so long that its connection is dropped.
- A catalog of 50,000 products and 3,000 offers takes seconds to start.
- A basket of 1,000 items with 600 long tags each is too large to save, and gets `BYE store_failed` at
  `PAY`.

## Backups
**A damaged data folder may open with sales missing,** and with no warning, as when a file was cut
short by an unfinished copy. Damage can also make a receipt unreadable, with `BYE store_failed`, and
then stop all saving. Only a backup cures either, so take one regularly.

Run these commands beside the folder `data`, with `BACKUP` set to the backup's file, as in
`BACKUP=checkout-2027-01-07.tar.gz`. They use GNU tar. Each has worked only if it prints its last word.

**Take a backup** with the server stopped. Send it SIGTERM, and wait for it to exit. The second `tar`
compares the backup with the folder.

    (umask 077 && tar -czf "$BACKUP.part" -C data .) && tar -dzf "$BACKUP.part" -C data &&
      sync "$BACKUP.part" && mv "$BACKUP.part" "$BACKUP" && echo taken

Then start the server again, and copy the backup to another machine. The server doesn't know of these
backups, so its log still warns that there are none.

**Check that it's whole,** and check each copy too. This finds a backup that's cut short or altered.
It can't find damage that the folder already had, so give each backup a new name, and keep older ones.

    gzip -t "$BACKUP" && tar -tzf "$BACKUP" > /dev/null && echo whole

**Restore it** with the server stopped, and then start the server with `DATA_THERE=1`. Any `data` that's
there is kept as `data-` and the time. Never unpack a backup into a folder that has data.

    gzip -t "$BACKUP" &&
      new=$(mktemp -d restoring-XXXXXX) && tar -xzf "$BACKUP" -C "$new" && sync -f "$new" &&
      { test ! -e data || mv data "data-$(date +%F-%H%M%S)"; } &&
      mv "$new" data && echo restored

**A restore loses everything that was saved after the backup:** sales, returns, new members and new
coupons. Those sales' receipts are unknown, and their numbers are free again. Balances go back to what
they were, coupons and points that were spent since can be spent again, and items that were refunded
since can be refunded again.

## Older builds and their data
Data from older builds opens as it is. Saved bills and refunds don't change, and returns from before
there were faulty ones count as ordinary. New returns on those sales follow today's rules, so on a sale
from before the four bills, the first may also refund what the card had cost. Once points have been
redeemed or a faulty return has been saved, a build from before that feature can't open the folder.

This is only tested. test/older_data.py opens real folders from three older builds, but a sale from
before the four bills is only imitated, in a test.

## What's proved, and what's only tested
`stet prove` proves the claims in the code, and `stet test --scripts` runs the tests. NOTES.md has the
rules that must always hold.

### Proved
- **Bills.** Each item is on exactly one line. The lines add up to the total, which is never over the
  shelf prices. Each bundle has its offer's items and saving, and each line's share is less than a yen
  from its exact proportion. Offers apply in the order and the way that's described above.
- **Which bill wins.** A basket gets the lowest of its four bills, and the earliest of any that tie.
  With a card, nobody pays more than a guest would. Coupons either lower the total, or leave the same
  bill and aren't spent. A sale spends only the coupons that gave a discount.
- **Returns.** What's kept gets the lowest bill from the offers that were saved with the sale. A
  return's value, its split into points and money, and its coupons follow the rules above, whatever
  the member's balance. No item comes back more often than it was bought.
- **Refunds.** A sale's returns never give back more money or points than were paid. Returning
  everything gives back all of both, and every coupon. Marking a return as faulty never lowers its
  money or its restored points, and costs at most one more earned point for each extra yen. A later
  return may still get less because of the mark.
- **The dialogue.** A register saves nothing except by `PAY` or `REFUND`, so an abandoned basket uses
  up no coupon or point. After a total, only `REDEEM` changes the sale, and only in how it's paid. A
  refused request leaves the basket or return as it was. A register stays that register, and never
  enrolls a member or issues a coupon.
- **Payments.** `PAY` saves the sale that was shown, only for enough money, and gives the right
  change, which is never over 10,000 yen. `REFUND` gives what was quoted. Neither is confirmed until
  the store has taken it. A basket is shown no total, amount due or change unless the store has just
  found no sale under its number.
- **Coupons.** A coupon is spent on one sale at a time, which is its owner's. Looking one up for a
  member gives the same answer whatever coupons others have. That doesn't cover timing, or `RECEIPT`,
  which shows any register the codes that a sale spent.
- **Points.** A member's balance is what her sales still earn, less the points that she has redeemed
  and not had back. No payment takes it below zero, or further below.
- **History.** A sale is never removed, its bill and earlier refunds never change, and no return's
  number is recorded on it twice.

The proofs are about parsed commands, and say nothing about a request that panics. They trust the store
to run changes one at a time, keep what they save and undo one that fails. They also trust what it reads
back: the rules on coupons and balances are proved from an empty store onward, and the order of offers
from a catalog that was accepted. Nothing audits a data folder, and the owner wants no audit.

### Checked at run time
The store checks each change against the rules on coupons, points and history, and saves nothing if one
is broken. That the server's changes pass is proved, except for the check on balances, where the owner
is content with tests. Each line is also checked not to be below zero, a sale to have no returns at
`REDEEM`, and each returned item to have a line left when its nets are needed.

### Only tested
- Reading lines, signing in, reading the catalog's JSON and writing replies are only tested. So is that
  a command acts on what it names, for the right member, and that `faulty` marks a return.
- A server that refused every request would keep many of the proved rules. That whole dialogues go
  through is only tested, as is that the server has the store undo just the refused changes.
- Every row of a bill, each refund and each coupon's code are compared with a plain model, over
  generated catalogs. That covers which line gets an odd yen, and that a sale is saved with all of the
  offers that its returns need.
- Simulations cover races between registers, that a repeat finds its saved sale, and that confirmed
  payments and refunds survive crashes and disk faults.
- The scripts in test/ run the built server with this page's example and backup commands, the largest
  baskets, 50 registers at once and a kill. With their catalog, a full basket or return totals in
  under a second, even with 1,000 coupons.
