// What the chain sells, and the offers that it makes. All amounts are whole yen, including tax.
import json { Json }
import ./names { OfferId, Sku, Tag }

pub type Yen = Size
pub type Price = Int where 0 <= it <= 10_000_000

// One unit of a product. Two of the same product can stand in for each other.
pub data Item { sku: Sku, price: Price, tags: List<Tag> }

pub type Count = Int where it >= 1

// A part of a bundle, such as two rice balls.
pub data Slot is Json { tag: Tag, count: Count = 1 }

pub type Reward is Json =
  | price(Price)  // The bundle's items cost this much together.
  | off(Price)    // They cost this much less together.

pub type Audience is Json =
  | everyone
  | members
  | coupon  // A member gets one bundle for each coupon.

pub data Offer is Json { id: OfferId, audience: Audience, slots: List<Slot>, reward: Reward }
  where not slots.is_empty(), "needs at least one slot"

// What these items cost with no offers.
pub fn shelf_total(items: [Item]) -> Yen { items.sum(item => item.price) }

// What a bundle saves on items that would otherwise cost `shelf`.
pub fn Reward.saving(self, shelf: Yen) -> Yen {
  // An offer never makes its items dearer, and never pays the customer to take them.
  claim 0 <= result <= shelf

  match self {
    :price(price) => max(shelf - price, 0)
    :off(amount) => min(amount, shelf)
  }
}
