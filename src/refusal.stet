// Why a request was refused. The client is sent the case's name, and nothing has changed. README.md
// lists these for those who write a register.
pub type Refusal =
  | bad_arguments  // The command has the wrong number of arguments, or a malformed one.
  | out_of_turn    // The command isn't allowed at this stage, or from this kind of client.
  | duplicate      // That name or number has been used already.
  | unknown_product
  | basket_full
  | not_scanned  // There's no such item to void.
  | nothing_scanned
  | not_enough  // The payment is less than what's due.
  | too_much  // The change would be over 10,000 yen, as when a barcode is sent as the payment.
  | over_total  // That's more points than the total.
  | not_enough_points  // The member's balance doesn't cover the points, or no longer does.
  | unknown_receipt
  | unknown_member
  | has_member      // The basket has a member already.
  | needs_member    // Coupons and points can only be used with the member's card.
  | unknown_coupon  // There's no such coupon, or it's another member's.
  | coupon_spent
  | unknown_offer   // The catalog has no such offer for coupons, or no longer has.
  | not_returnable  // That item wasn't in the sale, or has come back already.
  | stale           // Another return was made on this sale after this one began.
