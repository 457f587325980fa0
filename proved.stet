// Laws about any series of calls, and about saving. This file is only here for its proofs, and uses
// just what the package's users can.

import bytes
import json
import ./pairing { Order, Settings, Table }

pub type Call =
  | add(Order, MonotonicTime)
  | cancel(u64)
  | put_off(u64, Duration)
  | release_due(MonotonicTime)
  | release_oldest

// What a caller has seen: the orders that the table accepted, and those that it handed back.
pub spec data Ledger { accepted: List<Order> = [], left: List<Order> = [] }

// Every order leaves exactly once. After any calls and then a shutdown, the orders that came out
// are just those that went in. An order that's accepted again after it has left counts again.
pub fn serve(settings: Settings, calls: [Call]) -> ProofOnly<Ledger> {
  claim every order: Order {
    result.left.count_of(order) == result.accepted.count_of(order)
  }

  // An empty ledger would meet that. So each order is also accepted, unless its id already was.
  claim every call in calls { has_accepted(result, call) }

  var orders = Table.new(settings), ledger: ProofOnly<Ledger> = proof_only(Ledger {})
  for call in calls {
    // Each order that was accepted has either left or is still waiting.
    invariant balances(ledger, orders)

    make(edit orders, edit ledger, call)
  }

  while orders.size() > 0 {
    invariant balances(ledger, orders)

    release(edit ledger, orders.release_oldest())
  }

  ledger
}

spec fn balances(ledger: Ledger, orders: Table) -> Bool {
  every order: Order {
    ledger.accepted.count_of(order)
      == ledger.left.count_of(order) + orders.waiting().count(entry => entry.order == order)
  }
}

spec fn has_accepted(ledger: Ledger, call: Call) -> Bool {
  if call is :add(order, _) {
    any accepted in ledger.accepted { accepted.id == order.id }
  } else {
    true
  }
}

fn make(edit orders: Table, edit ledger: ProofOnly<Ledger>, call: Call) {
  proved require balances(ledger, orders)
  claim balances(ledger, orders) and has_accepted(ledger, call)
  claim every order in old ledger.accepted { ledger.accepted.has(order) }

  match call {
    :add(order, now) => {
      outcome = orders.add(order, now) catch _ { return }
      ledger = proof_only(Ledger { ..ledger, accepted: ledger.accepted + [order] })
      match outcome {
        :paired(pair) => {
          release(edit ledger, pair.first)
          release(edit ledger, pair.second)
        }
        :held => {}
        :alone => release(edit ledger, order)
      }
    }
    :cancel(id) => release(edit ledger, orders.cancel(id))
    :put_off(id, length) => { _ = orders.put_off(id, length) }
    :release_due(now) => release(edit ledger, orders.release_due(now))
    :release_oldest => release(edit ledger, orders.release_oldest())
  }
}

fn release(edit ledger: ProofOnly<Ledger>, order: Order?) {
  if order is some(leaving) {
    ledger = proof_only(Ledger { ..ledger, left: ledger.left + [leaving] })
  }
}

// No length stops the program, or makes any order due sooner. `put_off`'s own claims would only
// cover the lengths that its parameter's type lets in.
pub fn put_off_by_any_length(edit orders: Table, id: u64, length: Duration) {
  claim never panics
  claim orders.waiting().size == (old orders).waiting().size
    and every at, was in (old orders).waiting() {
      orders.due_time(orders.waiting()[at]) >= (old orders).due_time(was)
    }

  _ = orders.put_off(id, length)
}

// A saved order leaves out its times, so no format may be told that every order reads back.
claim not json.is_lossless<Order>() and not bytes.is_lossless<Order>()
