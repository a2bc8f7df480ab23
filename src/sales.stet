// One sale, from its total onward.
import server/store
import ./names { Card }
import ./offers { Count, Item, Yen }
import ./pricing { Bill, Deal }
import ./refusal { Refusal }

pub type Sale { pub readonly member: Card?, yen_per_point: Count, pub readonly bill: Bill }

pub Sale is store.Row

pub fn Sale.new(items: [Item], deals: [Deal], member: Card?, yen_per_point: Count) -> Sale {
  Sale { member, yen_per_point, bill: pricing.price(items, deals) }
}

pub fn Sale.points(self) -> Size {
  if @member is none { 0 } else { @bill.total / @yen_per_point }
}

pub fn Sale.change_from(self, tendered: Yen) -> Yen {
  if tendered < @bill.total { fail Refusal.not_enough }
  tendered - @bill.total
}
