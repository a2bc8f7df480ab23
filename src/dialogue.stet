// The stages of one connection, and which commands lead from each to the next.
import ./access { Caller }
import ./basket { Basket }
import ./catalog { Catalog }
import ./names { Register, TransactionId }
import ./pricing { Bill }
import ./protocol { Command }
import ./refusal { Refusal }
import ./reply { Reply }
import ./state

pub type Stage =
  | office
  | ready(Register)  // The register is between customers.
  | scanning(Basket)
  | paying(TransactionId, Bill)  // The total has been given, so the basket is frozen.

pub fn first_stage(caller: Caller) -> Stage {
  match caller {
    :office => :office
    :register(register) => :ready(register)
  }
}

// Every reply names the stage, which tells the client what it may send next.
pub fn Stage.word(self) -> Str {
  match self {
    :office => "office"
    :ready(_) => "ready"
    :scanning(_) => "scanning"
    :paying(_, _) => "paying"
  }
}

// `next` is none if the stage stays the same.
data Step { reply: Reply = Reply {}, next: Stage? = none }

pub fn run(edit stage: Stage, catalog: Catalog, command: Command) -> Reply {
  step = match edit stage {
    :office => run_office(command)
    :ready(register) => run_ready(register, catalog, command)
    :scanning(basket) => run_scanning(edit basket, catalog, command)
    :paying(id, _) => run_paying(id, command)
  }

  if step.next is some(next) { stage = next }
  step.reply
}

fn run_office(command: Command) -> Step {
  match command {
    :enroll(card) => state.change(saved => saved.enroll(card))
    else => fail Refusal.out_of_turn
  }

  Step {}
}

fn run_ready(register: Register, catalog: Catalog, command: Command) -> Step {
  match command {
    :scan(sku) => Step { reply: reply.product(catalog.product(sku)) }  // Just a price check.
    :open(number) => Step { next: :scanning(Basket(TransactionId { register, number })) }
    else => fail Refusal.out_of_turn
  }
}

fn run_scanning(edit basket: Basket, catalog: Catalog, command: Command) -> Step {
  match command {
    :scan(sku) => {
      product = catalog.product(sku)
      basket.add(product.item())
      Step { reply: reply.product(product) }
    }
    :void(sku) => {
      basket.void(sku)
      Step {}
    }
    :total => {
      bill = basket.total(catalog)
      Step { reply: reply.total(bill), next: :paying(basket.id, bill) }
    }
    :cancel => Step { next: :ready(basket.id.register) }
    else => fail Refusal.out_of_turn
  }
}

fn run_paying(id: TransactionId, command: Command) -> Step {
  match command {
    :cancel => Step { next: :ready(id.register) }
    else => fail Refusal.out_of_turn
  }
}
