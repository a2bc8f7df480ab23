// Parses a line into a command. README.md describes the commands.
import ./names { Card, is_name, Number, Sku }
import ./refusal { Refusal }

pub type Command = enroll(Card) | open(Number) | scan(Sku) | void(Sku) | total | cancel

// Returns the token from a connection's first line.
pub fn parse_hello(line: [u8]) -> Text? {
  ["HELLO", token] = (try line.utf8()).words().list() else return none
  token
}

// Returns none if the line doesn't begin with a command's word.
pub fn parse(line: [u8]) -> Command? {
  match line.utf8_lossy().words().list() {
    ["ENROLL", card] => :enroll(Card(parse_name(card)))
    ["OPEN", number] => :open(Number(parse_name(number)))
    ["SCAN", sku] => :scan(Sku(parse_name(sku)))
    ["VOID", sku] => :void(Sku(parse_name(sku)))
    ["TOTAL"] => :total
    ["CANCEL"] => :cancel
    [word, ..] if is_command(word) => fail Refusal.bad_arguments
    else => none
  }
}

fn is_command(word: Str) -> Bool {
  word is "ENROLL" | "OPEN" | "SCAN" | "VOID" | "TOTAL" | "CANCEL"
}

fn parse_name(word: Str) -> Text {
  if is_name(word) { word } else { fail Refusal.bad_arguments }
}
