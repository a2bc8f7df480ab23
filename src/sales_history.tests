import ./samples { items_of, sell }

type Alteration =
  | item_back_again
  | item_swapped
  | item_repriced
  | item_lost
  | coupon_spent_again
  | offer_lost
  | other_member
  | other_rate
  | other_bill
  | other_payment
  | refund_edited
  | number_used_again

test "a sale carries on from an earlier one only by new returns" {
  sold = sell("pudding tuna tuna plum bag", coupons: "a")
  var returned = copy sold
  refund = give_back(edit returned, "pudding tuna")
  expect returned.carries_on(sold) and returned.carries_on(returned)
  expect not sold.carries_on(returned)

  var altered = copy returned
  match each(Alteration.all) {
    :item_back_again => altered.kept = sold.kept
    :item_swapped => altered.kept = items_of("tuna tuna bag")
    :item_repriced => altered.kept[0].price += 1
    :item_lost => altered.kept = items_of("tuna bag")
    :coupon_spent_again => altered.deals = sold.deals
    :offer_lost => altered.deals = []
    :other_member => altered.member = Card("ken")
    :other_rate => altered.yen_per_point = 101
    :other_bill => altered.bill = sell("tuna pudding tuna plum bag", coupons: "b").bill
    :other_payment => altered.redeemed = 1
    :refund_edited => altered.refunds[0].returned = [Sku("pudding"), Sku("plum")]
    :number_used_again => _ = altered.take_back(refund.id, [Sku("bag")])
  }

  expect not altered.carries_on(returned)
}
