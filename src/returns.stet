// A return that's being scanned. Like a basket, it belongs to its connection and is never saved.
import ./names { Code, Sku, TransactionId }
import ./offers { Item }
import ./refusal { Refusal }
import ./sales { Reason, Refund, Repricing, Sale }

pub type Return {
  pub readonly id: TransactionId,
  pub readonly receipt: TransactionId,
  pub readonly sale: Sale,  // As it was when the return began.
  pub readonly reason: Reason,
  returned: List<Sku> = [],
}
  // All that has been scanned can come back.
  claim every sku in @returned { @returned.count_of(sku) <= sales.units(@sale.kept, sku) }

pub fn Return.new(id: TransactionId, receipt: TransactionId, sale: Sale, reason: Reason) -> Return {
  check_is_new(id, sale)
  Return { id, receipt, sale, reason }
}

fn check_is_new(id: TransactionId, sale: Sale) {
  if sale.refunds.any(refund => refund.id == id) { fail Refusal.duplicate }
}

// Returns the item as it was sold, since the catalog may have changed it or dropped it.
pub fn Return.add(edit self, sku: Sku) -> Item {
  claim succeeds == (old @returned.count_of(sku) < sales.units(@sale.kept, sku))
  claim if succeeds {
    self == Return { ..old self, returned: old @returned + [sku] }
      and result.sku == sku
      and @sale.kept.has(result)
  } else {
    self == old self
  }

  kept = @sale.kept.filter(item => item.sku == sku)
  item = kept.get(@returned.count(each => each == sku)) else fail Refusal.not_returnable
  @returned.push(sku)
  item
}

pub fn Return.void(edit self, sku: Sku) {
  // One of the named product is taken out, and nothing else changes.
  claim succeeds == (old @returned).has(sku)
  claim if succeeds { is_permutation(@returned + [sku], old @returned) } else { self == old self }
  claim @id == old @id
    and @receipt == old @receipt
    and @sale == old @sale
    and @reason == old @reason

  at = @returned.find(sku) else fail Refusal.not_scanned
  _ = @returned.remove(at)
}

pub fn Return.quote(self) -> Repricing {
  claim succeeds == not @returned.is_empty()
  claim if succeeds {
    result.refund.id == @id
      and result.refund.returned == @returned
      and result.refund.reason == @reason
  }

  if @returned.is_empty() { fail Refusal.nothing_scanned }
  var draft = copy @sale
  draft.take_back(@id, @returned, @reason)
}

// Makes the quoted refund on the saved sale. If another return has got in first, the quote may be
// wrong, and the register mustn't pay it out.
pub fn Return.apply(self, edit saved: Sale) -> Refund {
  // **A refund is the one that was quoted,** to the yen, the point and the coupon.
  claim if succeeds and @quote() returns quoted { result == quoted.refund }
  claim if succeeds { saved.refunds == old saved.refunds + [result] } else { saved == old saved }

  claim if succeeds { saved.carries_on(old saved) }
  claim if succeeds {
    saved.member == old saved.member and every code: Code {
      (old saved).holds(code) == (saved.holds(code) or result.coupons.has(code))
        and not (saved.holds(code) and result.coupons.has(code))
    }
  }

  // It's refused only if the sale has changed, or has this return already.
  claim succeeds == (old saved == @sale and not @sale.refunds.any(refund => refund.id == @id))

  check_is_new(@id, saved)
  if saved != @sale { fail Refusal.stale }
  saved.take_back(@id, @returned, @reason).refund
}
