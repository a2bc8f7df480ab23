// The sample catalog, and sales that are made from it, for the other tests.
import json
import ./catalog { Catalog, CatalogFile, Coupon }
import ./names { Card, Code, Number, OfferId, Register, Sku, TransactionId }
import ./offers { Item, Price }
import ./pricing { Deal }
import ./sales { Sale }

pub const catalog_json: [u8] = embed "../catalog.json"

pub fn sample_file() -> CatalogFile { json.decode_strict<CatalogFile>(catalog_json) }

pub fn sample_catalog() -> Catalog { Catalog(sample_file()) }

// The sample catalog's JSON, with another amount off for the dessert coupon.
pub fn catalog_json_with(coupon_off: Price) -> List<u8> {
  catalog_json.replace(`"off": 50`, "\"off\": {coupon_off}")
}

pub fn sample_catalog_with(coupon_off: Price) -> Catalog {
  Catalog(json.decode_strict<CatalogFile>(catalog_json_with(coupon_off)))
}

// Looks up product codes that are separated by spaces.
pub fn items_of(skus: Str) -> List<Item> {
  on_sale = sample_catalog()
  skus.words().map(sku => on_sale.product(Sku(sku)).item())
}

pub fn dessert_coupons(codes: Str) -> List<Coupon> {
  codes.words().map(code => Coupon { code: Code(code), offer: OfferId("dessert-coupon") })
}

// What a member is entitled to on these items, if she shows these dessert coupons.
pub fn member_deals(items: [Item], coupons: Str = "") -> List<Deal> {
  sample_catalog().deals(items, true, dessert_coupons(coupons))
}

pub fn hanas_sale(items: [Item], deals: [Deal]) -> Sale { Sale(items, deals, Card("hana"), 100) }

// Sells hana these products, at the sample catalog's prices.
pub fn sell(skus: Str, coupons: Str = "") -> Sale {
  items = items_of(skus)
  hanas_sale(items, member_deals(items, coupons))
}

pub fn id_of(number: Str) -> TransactionId {
  TransactionId { register: Register("east"), number: Number(number) }
}
