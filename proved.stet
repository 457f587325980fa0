// Laws about any series of calls. This file is only here for its proofs, and uses just what the
// package's users can.

import ./pairing { Order, Settings, Table }

pub type Call =
  | add(Order, MonotonicTime)
  | cancel(u64)
  | release_due(MonotonicTime)
  | release_oldest

// What a caller has seen: the orders that the table accepted, and those that it handed back.
pub spec data Ledger { accepted: List<Order> = [], left: List<Order> = [] }

// Every order leaves exactly once. After any calls and then a shutdown, the orders that came out
// are just those that went in. An order that's accepted again after it has left counts again.
pub fn serve(settings: Settings, calls: [Call]) -> ProofOnly<Ledger> {
  claim every order: Order {
    result.left.count_of(order) == result.accepted.count_of(order)
  }

  var orders = Table.new(settings), ledger: ProofOnly<Ledger> = proof_only(Ledger {})
  for call in calls {
    invariant balances(ledger, orders)

    make(edit orders, edit ledger, call)
  }

  while orders.size() > 0 {
    invariant balances(ledger, orders)

    release(edit ledger, orders.release_oldest())
  }

  ledger
}

spec fn balances(ledger: Ledger, orders: Table) -> Bool {
  every order: Order {
    ledger.accepted.count_of(order)
      == ledger.left.count_of(order) + orders.waiting().count(entry => entry.order == order)
  }
}

fn make(edit orders: Table, edit ledger: ProofOnly<Ledger>, call: Call) {
  proved require balances(ledger, orders)
  claim balances(ledger, orders)

  match call {
    :add(order, now) => {
      outcome = orders.add(order, now) catch _ { return }
      ledger = proof_only(Ledger { ..ledger, accepted: ledger.accepted + [order] })
      match outcome {
        :paired(pair) => {
          release(edit ledger, pair.first)
          release(edit ledger, pair.second)
        }
        :held => {}
        :alone => release(edit ledger, order)
      }
    }
    :cancel(id) => release(edit ledger, orders.cancel(id))
    :release_due(now) => release(edit ledger, orders.release_due(now))
    :release_oldest => release(edit ledger, orders.release_oldest())
  }
}

fn release(edit ledger: ProofOnly<Ledger>, order: Order?) {
  if order is some(leaving) {
    ledger = proof_only(Ledger { ..ledger, left: ledger.left + [leaving] })
  }
}
