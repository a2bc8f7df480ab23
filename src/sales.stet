// One sale, from its total onward.
import server/store
import ./offers { Item, Yen }
import ./pricing { Bill, Deal }
import ./refusal { Refusal }

pub type Sale { pub readonly bill: Bill }

pub Sale is store.Row

pub fn Sale.new(items: [Item], deals: [Deal]) -> Sale { Sale { bill: pricing.price(items, deals) } }

pub fn Sale.change_from(self, tendered: Yen) -> Yen {
  if tendered < @bill.total { fail Refusal.not_enough }
  tendered - @bill.total
}
