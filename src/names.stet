// The names that appear in requests. Each kind has a type of its own, so that they can't be mixed
// up.

// A name is one word of a line, and never needs quoting.
pub fn is_name(text: Str) -> Bool {
  1 <= text.size <= 64 and text.bytes.all(c => c is 'a'..='z' | 'A'..='Z' | '0'..='9' | '-' | '_')
}

pub type Card = distinct Text where is_name(it)  // The number on a member's card.
pub type Register = distinct Text where is_name(it)
pub type Sku = distinct Text where is_name(it)  // A product's code, such as its barcode.
pub type Tag = distinct Text where is_name(it)  // A kind of product, such as rice-ball.
pub type OfferId = distinct Text where is_name(it)
pub type Code = distinct Text where is_name(it)  // The code on one coupon.

// A register numbers its own sales and returns. That way it can ask about one whose reply it never
// got, and sending one again can't record it twice.
pub type Number = distinct Text where is_name(it)
pub data TransactionId { register: Register, number: Number }

pub TransactionId is Ordered

pub fn TransactionId.text(self) -> Text { "{@register}/{@number}" }
