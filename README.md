# Loyalty checkout dialogue
A TCP server that leads a convenience store register through scanning, member offers and payment,
and works out refunds when bundled items come back. Members, coupons and sales are saved on disk.

## Running it
Build it with `stet build`, and then:

    export REGISTER_TOKENS=shibuya-1:sample-register-token OFFICE_TOKENS=office:sample-office-token
    tmp/main --listen 127.0.0.1:7400 --catalog catalog.json --data data

Each variable holds `name:token` pairs, separated by commas. Use long random tokens, and a private
network or a tunnel, since connections aren't encrypted.

Connect with a tool such as `nc 127.0.0.1 7400`, and send the lines marked `>`. First the head office
enrolls a member, and gives her a coupon:

    > HELLO sample-office-token
    OK office
    > ENROLL hana
    OK office
    > ISSUE c1 hana dessert-coupon
    OK office

On another connection, a register sells her lunch, and later takes back the tea. That breaks up her
lunch set, so she gets 60 yen and not 140.

    > HELLO sample-register-token
    OK ready
    > OPEN 1001
    OK scanning
    > SCAN salmon
    OK scanning price=180 name=紅しゃけおにぎり
    > SCAN tuna
    OK scanning price=150 name=ツナマヨおにぎり
    > SCAN green-tea
    OK scanning price=140 name=緑茶 600ml
    > SCAN pudding
    OK scanning price=220 name=なめらかプリン
    > MEMBER hana
    OK scanning balance=0
    > COUPON c1
    OK scanning offer=dessert-coupon
    > TOTAL
    BUNDLE 1 offer=lunch-set saving=80
    LINE salmon price=180 discount=30 net=150 bundle=1
    LINE tuna price=150 discount=26 net=124 bundle=1
    LINE green-tea price=140 discount=24 net=116 bundle=1
    BUNDLE 2 offer=dessert-coupon saving=50 coupon=c1
    LINE pudding price=220 discount=50 net=170 bundle=2
    OK paying total=560 points=5
    > PAY 1000
    OK ready receipt=shibuya-1/1001 change=440
    > RETURN 1002 shibuya-1/1001
    OK returning
    > SCAN green-tea
    OK returning price=140
    > TOTAL
    BUNDLE 1 offer=dessert-coupon saving=50 coupon=c1
    LINE pudding price=220 discount=50 net=170 bundle=1
    LINE salmon price=180 discount=0 net=180
    LINE tuna price=150 discount=0 net=150
    OK refunding kept=500 refund=60 points=0
    > REFUND
    OK ready refund=60 points=0

## The protocol
A request is one line of words. A reply may begin with `BUNDLE`, `LINE` and `REFUND` rows, and ends
with one of these lines:
- `OK stage key=value …`, where the stage says what may be sent next.
- `ERR stage reason`. Nothing has changed, and src/refusal.stet lists the reasons.
- `BYE reason`. The connection is closing, as it does after a wrong token, an unknown command or 15
  silent minutes. Any open basket or return is abandoned.

| Stage | Request | What it does | Next stage |
|-|-|-|-|
| | `HELLO token` | Signs in | ready or office |
| office | `ENROLL card` | Adds a member | |
| office | `ISSUE code card offer` | Gives a member a coupon | |
| office, ready | `POINTS card` | Shows a member's balance | |
| office, ready | `RECEIPT register/number` | Shows a sale and its refunds | |
| ready | `SCAN sku` | Checks a price | |
| ready | `OPEN number` | Opens a basket | scanning |
| scanning | `SCAN sku`, `VOID sku` | Adds or takes out one item | |
| scanning | `MEMBER card`, then `COUPON code` | Shows the card, and any coupons | |
| scanning | `TOTAL` | Prices the basket, and freezes it | paying |
| paying | `PAY yen` | Saves the sale, spends its coupons and adds its points | ready |
| ready | `RETURN number register/number` | Begins a return against a receipt | returning |
| returning | `SCAN sku`, `VOID sku` | Adds or takes out one returned item | |
| returning | `TOTAL` | Reprices what's kept, and quotes the refund | refunding |
| refunding | `REFUND` | Saves the return. `coupons=` lists any that are given back | ready |
| scanning, paying, returning, refunding | `CANCEL` | Abandons the basket or return | ready |

The register takes and pays out the money itself, and numbers its own sales and returns. If `PAY` or
`REFUND` gets `BYE` or no reply, connect again and repeat the dialogue with the same number.
`duplicate` means that the first try was saved, and `RECEIPT` shows it. If another register gets in
first, `PAY` is refused with `coupon_spent` or `REFUND` with `stale`. Then cancel, and start again.

Names, codes and numbers have 1 to 64 letters, digits, `-` or `_`. A basket holds up to 1,000 items
and 1,000 coupons, and a price is at most 10,000,000 yen.

## Prices and refunds
The catalog is read at startup, and catalog.json is a sample. An offer is for `everyone`, for
`members` or for a `coupon`. Its slots each ask for a count of items with a tag, and no product may
fit two slots of one offer. Its reward is a `price` for them together, or an amount `off`.

- Offers apply in the catalog's order, each to the items that are left. An offer repeats while it can
  be filled and saves something, but a coupon makes only one bundle.
- A slot takes the dearest items that fit, with ties going to the first product code.
- A bundle's saving is spread over its items in proportion to their prices.
- A payment spends only the coupons that gave a discount.
- A refund is what the customer has paid so far, less the price of what they keep, and never below 0.
  It uses the prices, offers and points rate of the sale.
- A coupon is given back once no kept item uses it, unless the kept items cost more than was paid.
- A member has a point for each whole `yen_per_point` of a sale that hasn't been refunded.

NOTES.md has the choices that the owner may want to change.

## What's proved
- Pricing puts each item on exactly one line, so none counts toward two bundles.
- A bill's lines add up to its total in whole yen, and the total is never over the shelf prices.
- Each bundle comes from one of the offers that pricing was given. It has that offer's number of
  items, each with one of its tags, and exactly its saving.
- When a saving is spread, each share is less than a yen from its exact proportion.
- A sale's refunds never add up to more than was paid, and add up to all of it once nothing is kept.
- No item can come back more often than it was bought. After a return, the customer has paid no
  more than the shelf prices of what they keep.
- The points that a sale's refunds take back leave just what its unrefunded money earns.
- A register saves nothing except by `PAY` on a total or `REFUND` on a quote, so an abandoned basket
  uses up no coupon. After a total, nothing changes the basket until it's paid or canceled.

These are checked on every change, which isn't saved if one is broken: a coupon is only spent by a
sale that uses it, and by one at a time; a saved bill or refund is never altered; and the members'
points, taken together, move by as much as their sales' do. That no line is below zero is checked as
each line is made.

The rest is only tested. That includes who is entitled to which offers, their order, which items they
pick and how many coupons go back, all compared with a plain model. It also includes sign-in, the
text of replies, races between registers, and that confirmed payments and refunds survive crashes and
disk faults.
