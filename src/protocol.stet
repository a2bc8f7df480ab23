// Parses a line into a command. README.md describes the commands.
import ./names { Card, Code, is_name, Number, OfferId, Register, Sku, TransactionId }
import ./offers { Yen }
import ./refusal { Refusal }
import ./sales { Reason, Redemption }

pub type Command =
  | enroll(Card)
  | issue(Code, Card, OfferId)
  | open(Number)
  | scan(Sku)
  | void(Sku)
  | member(Card)
  | coupon(Code)
  | total
  | redeem(Redemption)
  | pay(tendered: Yen)
  | begin_return(Number, receipt: TransactionId, reason: Reason)
  | refund
  | cancel
  | receipt(TransactionId)
  | points(Card)

// Returns the token from a connection's first line. It's the rest of the line, and may have spaces.
pub fn parse_hello(line: [u8]) -> Text? {
  text = try line.utf8()
  if text.words().first() != "HELLO" { return none }
  text.trim().trim_prefix("HELLO").trim_start()
}

pub fn is_blank(line: [u8]) -> Bool { line.all(c => c is ' ' | '\t') }

// Returns none if the line doesn't begin with a command's word.
pub fn parse(line: [u8]) -> Command? {
  match line.utf8_lossy().words().list() {
    ["ENROLL", card] => :enroll(Card(parse_name(card)))
    ["ISSUE", code, card, offer] =>
      :issue(Code(parse_name(code)), Card(parse_name(card)), OfferId(parse_name(offer)))
    ["OPEN", number] => :open(Number(parse_name(number)))
    ["SCAN", sku] => :scan(Sku(parse_name(sku)))
    ["VOID", sku] => :void(Sku(parse_name(sku)))
    ["MEMBER", card] => :member(Card(parse_name(card)))
    ["COUPON", code] => :coupon(Code(parse_name(code)))
    ["TOTAL"] => :total
    ["REDEEM", "all"] => :redeem(:all)
    ["REDEEM", points] => :redeem(:exactly(parse_amount(points)))
    ["PAY", tendered] => :pay(parse_amount(tendered))
    ["RETURN", number, receipt] =>
      :begin_return(Number(parse_name(number)), parse_id(receipt), :ordinary)
    ["RETURN", number, receipt, "faulty"] =>
      :begin_return(Number(parse_name(number)), parse_id(receipt), :faulty)
    ["REFUND"] => :refund
    ["CANCEL"] => :cancel
    ["RECEIPT", id] => :receipt(parse_id(id))
    ["POINTS", card] => :points(Card(parse_name(card)))
    [word, ..] if is_command(word) => fail Refusal.bad_arguments
    else => none
  }
}

fn is_command(word: Str) -> Bool {
  word is "ENROLL" | "ISSUE" | "OPEN" | "SCAN" | "VOID" | "MEMBER" | "COUPON" | "TOTAL" | "REDEEM"
    | "PAY" | "RETURN" | "REFUND" | "CANCEL" | "RECEIPT" | "POINTS"
}

fn parse_name(word: Str) -> Text {
  if is_name(word) { word } else { fail Refusal.bad_arguments }
}

// Reads a number of yen or of points.
fn parse_amount(word: Str) -> Size {
  number = word.parse_digits(10) else fail Refusal.bad_arguments
  Size.of(number) else fail Refusal.bad_arguments
}

fn parse_id(word: Str) -> TransactionId {
  [register, number] = word.split('/').list() else fail Refusal.bad_arguments
  TransactionId { register: Register(parse_name(register)), number: Number(parse_name(number)) }
}
