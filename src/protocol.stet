// Parses a line into a command. README.md describes the commands.
import ./names { Card, Sku }
import ./refusal { Refusal }

pub type Command = enroll(Card) | scan(Sku)

// Returns the token from a connection's first line.
pub fn parse_hello(line: [u8]) -> Text? {
  ["HELLO", token] = (try line.utf8()).words().list() else return none
  token
}

// Returns none if the line doesn't begin with a command's word.
pub fn parse(line: [u8]) -> Command? {
  match (try line.utf8()).words().list() {
    ["ENROLL", card] => :enroll(parse_card(card))
    ["SCAN", sku] => :scan(parse_sku(sku))
    ["ENROLL" | "SCAN", ..] => fail Refusal.bad_arguments
    else => none
  }
}

fn parse_card(word: Str) -> Card { Card.of(word) else fail Refusal.bad_arguments }
fn parse_sku(word: Str) -> Sku { Sku.of(word) else fail Refusal.bad_arguments }
