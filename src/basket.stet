// A basket that's being scanned. It belongs to its connection and is never saved, so abandoning it
// leaves no trace.
import ./catalog { Catalog }
import ./names { Sku, TransactionId }
import ./offers { Item }
import ./refusal { Refusal }
import ./sales { Sale }

const max_items = 1_000

pub type Basket { pub readonly id: TransactionId, items: List<Item> = [] }

pub fn Basket.new(id: TransactionId) -> Basket { Basket { id } }

pub fn Basket.add(edit self, item: Item) {
  if @items.size >= max_items { fail Refusal.basket_full }
  @items.push(item)
}

pub fn Basket.void(edit self, sku: Sku) {
  at = @items.find_where(item => item.sku == sku) else fail Refusal.not_scanned
  _ = @items.remove(at)
}

pub fn Basket.total(self, catalog: Catalog) -> Sale {
  if @items.is_empty() { fail Refusal.nothing_scanned }
  Sale(@items, catalog.deals(@items, false, []))
}
