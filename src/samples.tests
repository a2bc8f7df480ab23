// The sample catalog, for the other tests.
import json
import ./catalog { Catalog, CatalogFile, Coupon }
import ./names { Code, OfferId, Sku }
import ./offers { Item, Price }

pub const catalog_json: [u8] = embed "../catalog.json"

pub fn sample_file() -> CatalogFile { json.decode_strict<CatalogFile>(catalog_json) }

pub fn sample_catalog() -> Catalog { Catalog(sample_file()) }

// The sample catalog's JSON, with another amount off for the dessert coupon.
pub fn catalog_json_with(coupon_off: Price) -> List<u8> {
  catalog_json.replace(`"off": 50`, "\"off\": {coupon_off}")
}

pub fn sample_catalog_with(coupon_off: Price) -> Catalog {
  Catalog(json.decode_strict<CatalogFile>(catalog_json_with(coupon_off)))
}

// Looks up product codes that are separated by spaces.
pub fn items_of(skus: Str) -> List<Item> {
  on_sale = sample_catalog()
  skus.words().map(sku => on_sale.product(Sku(sku)).item())
}

pub fn dessert_coupons(codes: Str) -> List<Coupon> {
  codes.words().map(code => Coupon { code: Code(code), offer: OfferId("dessert-coupon") })
}
