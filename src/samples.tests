// The sample catalog, for the other tests.
import json
import ./catalog { Catalog, CatalogFile }

pub const catalog_json: [u8] = embed "../catalog.json"

pub fn sample_file() -> CatalogFile { json.decode_strict<CatalogFile>(catalog_json) }

pub fn sample_catalog() -> Catalog { Catalog(sample_file()) }
