// The stages of one connection, and which commands lead from each to the next.
import ./access { Caller }
import ./catalog { Catalog }
import ./names { Register }
import ./protocol { Command }
import ./refusal { Refusal }
import ./reply { Reply }
import ./state

pub type Stage =
  | office
  | ready(Register)  // The register is between customers.

pub fn first_stage(caller: Caller) -> Stage {
  match caller {
    :office => :office
    :register(register) => :ready(register)
  }
}

// Every reply names the stage, which tells the client what it may send next.
pub fn Stage.word(self) -> Str {
  match self {
    :office => "office"
    :ready(_) => "ready"
  }
}

pub fn run(edit stage: Stage, catalog: Catalog, command: Command) -> Reply {
  match stage {
    :office => run_office(command)
    :ready(_) => run_ready(catalog, command)
  }
}

fn run_office(command: Command) -> Reply {
  match command {
    :enroll(card) => state.change(saved => saved.enroll(card))
    else => fail Refusal.out_of_turn
  }

  Reply {}
}

fn run_ready(catalog: Catalog, command: Command) -> Reply {
  match command {
    :scan(sku) => reply.product(catalog.product(sku))  // With no basket open, it's a price check.
    else => fail Refusal.out_of_turn
  }
}
