import ./samples { catalog_json, sample_catalog }

// Reads the sample catalog with one piece of its text replaced.
fn read_with(before: Str, after: Str) -> Catalog {
  Catalog(json.decode_strict<CatalogFile>(catalog_json.replace(before, after)))
}

test "a product is found by its code" {
  expect sample_catalog().product(Sku("tuna")).price == 150
  expect sample_catalog().product(Sku("whale")) fails Refusal.unknown_product
}

test "a catalog that's ambiguous, or has a misspelled tag, is refused" {
  expect read_with(`"plum"`, `"tuna"`) fails Mistake.repeated_product(_)
  expect read_with(`"tea-time"`, `"lunch-set"`) fails Mistake.repeated_offer(_)
  expect read_with(`"tag": "tea"`, `"tag": "tee"`) fails Mistake.unused_tag(_, _)
  expect read_with(`["dessert"]`, `["dessert", "tea"]`) fails Mistake.overlapping_slots(_, _)
}

test "a value that's out of range is refused" {
  (before, after) = each(
    (`"price": 3 `, `"price": -3 `),
    (`"price": 3 `, `"price": 3.5 `),
    (`"count": 2`, `"count": 0`),
    (`"yen_per_point": 100`, `"yen_per_point": 0`),
    (`[{ "tag": "dessert" }]`, `[]`),
    (`"bag"`, `"a bag"`),
    (`豆大福`, `x\nOK ready`),
  )
  expect read_with(before, after) fails json.Error { .. }
}
