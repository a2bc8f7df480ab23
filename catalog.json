{
  "yen_per_point": 100,
  "products": [
    { "sku": "salmon", "name": "紅しゃけおにぎり", "price": 180, "tags": ["rice-ball"] },
    { "sku": "tuna", "name": "ツナマヨおにぎり", "price": 150, "tags": ["rice-ball"] },
    { "sku": "plum", "name": "梅おにぎり", "price": 130, "tags": ["rice-ball"] },
    { "sku": "green-tea", "name": "緑茶 600ml", "price": 140, "tags": ["tea"] },
    { "sku": "barley-tea", "name": "麦茶 600ml", "price": 110, "tags": ["tea"] },
    { "sku": "pudding", "name": "なめらかプリン", "price": 220, "tags": ["dessert"] },
    { "sku": "daifuku", "name": "豆大福", "price": 160, "tags": ["dessert"] },
    { "sku": "bag", "name": "レジ袋", "price": 3 }
  ],
  "offers": [
    {
      "id": "lunch-set",
      "audience": "members",
      "slots": [{ "tag": "rice-ball", "count": 2 }, { "tag": "tea" }],
      "reward": { "price": 390 }
    },
    {
      "id": "dessert-coupon",
      "audience": "coupon",
      "slots": [{ "tag": "dessert" }],
      "reward": { "off": 50 }
    },
    {
      "id": "tea-time",
      "audience": "everyone",
      "slots": [{ "tag": "tea" }, { "tag": "dessert" }],
      "reward": { "off": 30 }
    },
    {
      "id": "three-rice-balls",
      "audience": "everyone",
      "slots": [{ "tag": "rice-ball", "count": 3 }],
      "reward": { "price": 350 }
    }
  ]
}
