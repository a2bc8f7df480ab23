// The stages of one connection, and which commands lead from each to the next.
part dialogue_terms

import server/saved_state
import ./access { Caller }
import ./basket { Basket }
import ./catalog { Catalog }
import ./names { Register, TransactionId }
import ./protocol { Command }
import ./refusal { Refusal }
import ./reply { Reply }
import ./returns { Return }
import ./sales { Sale }
import ./state

pub type Stage =
  | office
  | ready(Register)  // The register is between customers.
  | scanning(Basket)
  | paying(TransactionId, Sale)  // The total has been given, so the basket is frozen.
  | returning(Return)
  | refunding(Return)  // The refund has been quoted, so the return is frozen.

pub fn first_stage(caller: Caller) -> Stage {
  claim result.caller() == caller

  match caller {
    :office => :office
    :register(register) => :ready(register)
  }
}

// Every reply names the stage, which tells the client what it may send next.
pub fn Stage.word(self) -> Str {
  match self {
    :office => "office"
    :ready(_) => "ready"
    :scanning(_) => "scanning"
    :paying(_, _) => "paying"
    :returning(_) => "returning"
    :refunding(_) => "refunding"
  }
}

// `next` is none if the stage stays the same.
data Step { reply: Reply = Reply {}, next: Stage? = none }

pub fn run(edit stage: Stage, catalog: Catalog, command: Command) -> Reply {
  // ## Every command

  proved require stage.is_from(catalog)
  claim stage.is_from(catalog)

  // A refused request leaves the stage and its basket or return as they were.
  claim if fails { stage == old stage }

  // A register never becomes another register, or the office. Only the office enrolls and issues.
  claim stage.caller() == (old stage).caller()
  claim if old stage is not :office {
    state.State.enroll never called and state.State.issue never called
  }

  // **An abandoned basket leaves no trace.** A register saves nothing, except by paying a total or
  // refunding a quote.
  spec may_save = old stage is :office
    or (old stage is :paying(_, _) and command is :pay(_))
    or (old stage is :refunding(_) and command is :refund)
  claim if not may_save { saved_state.Database.change never called }

  // **A total freezes the basket or return** until it's settled or canceled, except to `REDEEM`.
  claim if succeeds {
    (command is :total | :redeem(_)) == (stage is :paying(_, _) | :refunding(_))
  }

  claim if old stage is :paying(_, _) | :refunding(_) and command is not :redeem(_) {
    stage == old stage or (stage is :ready(_) and command is :pay(_) | :refund | :cancel)
  }

  // **A repeat is never shown a new amount.** `TOTAL`, `REDEEM` and `PAY` each claim below that
  // they give a basket no answer but `duplicate`, unless no sale was found under its number.
  spec is_answered = (succeeds or fails Refusal) and not fails Refusal.duplicate

  // ## TOTAL

  claim if is_answered and old stage is :scanning(basket) and command is :total {
    state.State.check_new_sale(_, basket.id) returned _
  }

  // It shows the sale or the return that it freezes.
  claim if succeeds and old stage is :scanning(basket) and stage is :paying(id, sale) {
    id == basket.id and sale == basket.total(catalog) and result == reply.total(sale)
  }

  claim if succeeds and old stage is :returning(request) and stage is :refunding(frozen) {
    frozen == request and result == reply.quote(frozen.sale, frozen.quote())
  }

  // ## REDEEM

  claim if is_answered and old stage is :paying(id, _) and command is :redeem(_) {
    state.State.check_new_sale(_, id) returned _
  }

  // The balance comes from that same state, so a repeat's first try can't fall in between.
  claim before state.State.balance(saved, _) {
    if old stage is :paying(id, _) and command is :redeem(_) {
      state.State.check_new_sale(saved, id) returned _
    }
  }

  // It changes only how much of the total is paid in points, and shows that.
  claim if succeeds and command is :redeem(_) {
    old stage is :paying(id, earlier)
      and stage is :paying(same_id, sale)
      and same_id == id
      and sale.differs_only_in_redeemed(earlier)
      and result == reply.redeemed(sale)
  }

  // ## PAY

  claim if is_answered and old stage is :paying(id, _) and command is :pay(_) {
    state.State.check_new_sale(_, id) returned _
  }

  // **It saves the sale that `TOTAL` showed,** with the points that `REDEEM` last showed, and only
  // for enough money to cover the rest, and not too much.
  claim before state.State.record_sale(_, id, sale) {
    old stage == :paying(id, sale)
      and command is :pay(tendered)
      and 0 <= change_owed(sale, tendered) <= 10_000
  }

  // It isn't confirmed until the store has taken it, and then gives the right change.
  claim if succeeds and command is :pay(_) {
    state.State.record_sale returned _ and saved_state.Database.change returned _
  }

  claim if succeeds and old stage is :paying(id, sale) and command is :pay(tendered) {
    change = change_owed(sale, tendered)
    change >= 0 and result == reply.paid(id, sale, change)
  }

  // **No reply gives more than 10,000 yen in change,** however that was worked out.
  claim before reply.paid(_, _, change) { change <= 10_000 }

  // ## REFUND

  // **It saves the return that `TOTAL` quoted.**
  claim before state.State.record_return(_, request) {
    old stage == :refunding(request) and command is :refund
  }

  // It isn't confirmed until the store has taken it, and then gives what was quoted.
  claim if succeeds and command is :refund {
    state.State.record_return returned _ and saved_state.Database.change returned _
  }

  claim if succeeds and old stage is :refunding(frozen) and command is :refund {
    if frozen.quote() returns quoted { result == reply.refunded(frozen.sale, quoted.refund) }
  }

  step = match edit stage {
    :office => run_office(catalog, command)
    :ready(register) => run_ready(register, catalog, command)
    :scanning(basket) => run_scanning(edit basket, catalog, command)
    :paying(id, sale) => run_paying(id, edit sale, command)
    :returning(request) => run_returning(edit request, command)
    :refunding(request) => run_refunding(request, command)
  }

  if step.next is some(next) { stage = next }
  step.reply
}

fn run_office(catalog: Catalog, command: Command) -> Step {
  match command {
    :enroll(card) => {
      state.update(saved => saved.enroll(card))
      Step {}
    }
    :issue(code, owner, offer) => {
      catalog.check_coupon_offer(offer)
      state.update(saved => saved.issue(code, owner, offer))
      Step {}
    }
    else => run_query(command)
  }
}

fn run_ready(register: Register, catalog: Catalog, command: Command) -> Step {
  match command {
    :scan(sku) => Step { reply: reply.product(catalog.product(sku)) }  // Just a price check.
    :open(number) => {
      id = TransactionId { register, number }
      state.look_up(saved => saved.check_new_sale(id))
      Step { next: :scanning(Basket(id)) }
    }
    :begin_return(number, receipt, reason) => {
      sale = state.look_up(saved => saved.sale(receipt))
      Step { next: :returning(Return(TransactionId { register, number }, receipt, sale, reason)) }
    }
    else => run_query(command)
  }
}

// The office can ask these, and so can a register between customers.
fn run_query(command: Command) -> Step {
  match command {
    :receipt(id) => Step { reply: reply.receipt(state.look_up(saved => saved.sale(id))) }
    :points(card) => Step { reply: reply.balance(state.look_up(saved => saved.balance(card))) }
    else => fail Refusal.out_of_turn
  }
}

fn run_scanning(edit basket: Basket, catalog: Catalog, command: Command) -> Step {
  proved require basket.is_from(catalog)

  match command {
    :scan(sku) => {
      product = catalog.product(sku)
      basket.add(product.item())
      Step { reply: reply.product(product) }
    }
    :void(sku) => {
      basket.void(sku)
      Step {}
    }
    :member(card) => {
      balance = state.look_up(saved => saved.balance(card))
      basket.set_member(card)
      Step { reply: reply.balance(balance) }
    }
    :coupon(code) => {
      member = basket.member else fail Refusal.needs_member
      coupon = state.look_up(saved => saved.usable_coupon(code, member))
      catalog.check_coupon_offer(coupon.offer)
      basket.add_coupon(coupon)
      Step { reply: reply.coupon(coupon) }
    }
    :total => {
      // If this is a repeat, its first try may have been saved since `OPEN`, and spent its coupons.
      state.look_up(saved => saved.check_new_sale(basket.id))
      sale = basket.total(catalog)
      Step { reply: reply.total(sale), next: :paying(basket.id, sale) }
    }
    :cancel => Step { next: :ready(basket.id.register) }
    else => fail Refusal.out_of_turn
  }
}

fn run_paying(id: TransactionId, edit sale: Sale, command: Command) -> Step {
  match command {
    :redeem(wanted) => {
      // This doesn't reserve the points, so `PAY` checks the balance again.
      balance = state.look_up(saved => {
        saved.check_new_sale(id)
        saved.balance(sale.member else fail Refusal.needs_member)
      })

      sale.redeem(wanted, balance)
      Step { reply: reply.redeemed(sale) }
    }
    :pay(tendered) => {
      // The tender is judged in the update, which waits for a first try that's still being saved.
      change = state.update(saved => {
        // A repeat has to be called a duplicate before its tender is judged. `record_sale` comes
        // too late for that, and only checks again so that no caller can overwrite a sale.
        saved.check_new_sale(id)
        yen = sale.change_from(tendered)
        saved.record_sale(id, sale)
        yen
      })

      Step { reply: reply.paid(id, sale, change), next: :ready(id.register) }
    }
    :cancel => Step { next: :ready(id.register) }
    else => fail Refusal.out_of_turn
  }
}

fn run_returning(edit request: Return, command: Command) -> Step {
  match command {
    :scan(sku) => Step { reply: reply.returned_item(request.add(sku)) }
    :void(sku) => {
      request.void(sku)
      Step {}
    }
    :total => Step { reply: reply.quote(request.sale, request.quote()), next: :refunding(request) }
    :cancel => Step { next: :ready(request.id.register) }
    else => fail Refusal.out_of_turn
  }
}

fn run_refunding(request: Return, command: Command) -> Step {
  match command {
    :refund => {
      refund = state.update(saved => saved.record_return(request))
      Step { reply: reply.refunded(request.sale, refund), next: :ready(request.id.register) }
    }
    :cancel => Step { next: :ready(request.id.register) }
    else => fail Refusal.out_of_turn
  }
}
