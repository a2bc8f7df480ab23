// The terms that the dialogue's claims are stated in. None of this runs.
part of dialogue

// An open basket only has the catalog's items, at the catalog's prices.
pub spec fn Stage.is_from(self, catalog: Catalog) -> Bool {
  self is not :scanning(basket) or basket.is_from(catalog)
}

// Whose name the connection's sales and returns are saved under.
pub spec fn Stage.caller(self) -> Caller {
  match self {
    :office => :office
    :ready(register) => :register(register)
    :scanning(basket) => :register(basket.id.register)
    :paying(id, _) => :register(id.register)
    :returning(request) | :refunding(request) => :register(request.id.register)
  }
}

// What's left of the money and points that were offered, once the total is paid. It's below 0 if
// they aren't enough.
spec fn change_owed(sale: Sale, tendered: Int) -> Int { tendered + sale.redeemed - sale.bill.total }
