// What the server says to a request that it accepts.
import ./catalog { Product }

// Each row is a line of its own, and the fields go on the closing OK line.
pub data Reply { rows: List<Text> = [], fields: List<Text> = [] }

pub fn Reply.text(self, stage: Str) -> Text {
  var text = ""
  for row in @rows { text.add("{row}\n") }

  text.add("OK {stage}")
  for field in @fields { text.add(" {field}") }

  text
}

// The name comes last, because it may have spaces.
pub fn product(found: Product) -> Reply {
  Reply { fields: ["price={found.price}", "name={found.name}"] }
}
