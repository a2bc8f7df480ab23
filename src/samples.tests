// The sample catalog, for the other tests.
import json
import ./catalog { Catalog, CatalogFile, Coupon }
import ./names { Code, OfferId, Sku }
import ./offers { Item }

pub const catalog_json: [u8] = embed "../catalog.json"

pub fn sample_file() -> CatalogFile { json.decode_strict<CatalogFile>(catalog_json) }

pub fn sample_catalog() -> Catalog { Catalog(sample_file()) }

// Looks up product codes that are separated by spaces.
pub fn items_of(skus: Str) -> List<Item> {
  on_sale = sample_catalog()
  skus.words().map(sku => on_sale.product(Sku(sku)).item())
}

pub fn dessert_coupons(codes: Str) -> List<Coupon> {
  codes.words().map(code => Coupon { code: Code(code), offer: OfferId("dessert-coupon") })
}
