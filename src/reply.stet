// What the server says to a request that it accepts.
import ./catalog { Coupon, Product }
import ./lines { Line }
import ./names { TransactionId }
import ./offers { Item, Yen }
import ./pricing { Bill }
import ./sales { Refund, Repricing, Sale }

// Each row is a line of its own, and the fields go on the closing OK line.
pub data Reply { rows: List<Text> = [], fields: List<Text> = [] }

pub fn Reply.text(self, stage: Str) -> Text {
  var text = ""
  for row in @rows { text.add("{row}\n") }

  text.add("OK {stage}")
  for field in @fields { text.add(" {field}") }

  text
}

// The name comes last, because it may have spaces.
pub fn product(found: Product) -> Reply {
  Reply { fields: ["price={found.price}", "name={found.name}"] }
}

pub fn balance(points: Int) -> Reply { Reply { fields: ["balance={points}"] } }

pub fn coupon(shown: Coupon) -> Reply { Reply { fields: ["offer={shown.offer}"] } }

pub fn total(sale: Sale) -> Reply {
  Reply {
    rows: bill_rows(sale.bill),
    fields: ["total={sale.bill.total}", "points={sale.points_earned()}"],
  }
}

pub fn redeemed(sale: Sale) -> Reply {
  Reply {
    fields: ["redeemed={sale.redeemed}", "due={sale.due()}", "points={sale.points_earned()}"],
  }
}

pub fn paid(id: TransactionId, sale: Sale, change: Yen) -> Reply {
  var fields: List<Text> = ["receipt={id.text()}", "change={change}"]
  if sale.redeemed > 0 { fields.push("redeemed={sale.redeemed}") }
  Reply { fields }
}

pub fn receipt(sale: Sale) -> Reply {
  refund_rows = sale.refunds.map(refund => {
    amounts = refund_fields(sale, refund).join(" ")
    reason = if refund.reason is :faulty { " reason=faulty" } else { "" }
    "REFUND {refund.id.text()} items={commas(refund.returned)} {amounts}{reason}"
  })

  var fields: List<Text> = [
    "total={sale.bill.total}",
    "refunded={sale.refunded()}",
    "points={sale.points_earned()}",
  ]
  if sale.redeemed > 0 {
    fields += ["redeemed={sale.redeemed}", "restored={sale.restored()}"]
  }

  Reply { rows: bill_rows(sale.bill) + refund_rows, fields }
}

pub fn returned_item(item: Item) -> Reply { Reply { fields: ["price={item.price}"] } }

pub fn quote(sale: Sale, repricing: Repricing) -> Reply {
  Reply {
    rows: bill_rows(repricing.kept),
    fields: ["kept={repricing.kept.total}"] + refund_fields(sale, repricing.refund),
  }
}

pub fn refunded(sale: Sale, refund: Refund) -> Reply {
  Reply { fields: refund_fields(sale, refund) }
}

fn refund_fields(sale: Sale, refund: Refund) -> List<Text> {
  var fields: List<Text> = ["refund={refund.yen}", "points={-refund.points}"]
  if sale.redeemed > 0 { fields.push("restored={refund.restored}") }
  if not refund.coupons.is_empty() { fields.push("coupons={commas(refund.coupons)}") }
  fields
}

fn commas<T: Shown>(names: [T]) -> Text { names.map(name => "{name}").join(",") }

fn bill_rows(bill: Bill) -> List<Text> {
  var rows = List<Text>()
  for index, bundle in bill.bundles {
    number = index + 1
    coupon = if bundle.coupon is some(code) { " coupon={code}" } else { "" }
    rows.push("BUNDLE {number} offer={bundle.offer} saving={bundle.saving()}{coupon}")
    for line in bundle.lines { rows.push("{line_row(line)} bundle={number}") }
  }

  for item in bill.singles { rows.push(line_row(Line { item, discount: 0 })) }

  rows
}

fn line_row(line: Line) -> Text {
  "LINE {line.item.sku} price={line.item.price} discount={line.discount} net={line.net()}"
}
