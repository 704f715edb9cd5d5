// Divides net wages among requests that may ask for more than there is.
import ./money { Dollars, Usd }

const lowest_priority = 99

// Priority 1 is filled first.
pub type Priority = Int where 1 <= it <= lowest_priority

pub data Request { priority: Priority, amount: Dollars }

// The cents that are asked for at one priority.
pub spec fn asked_at(requests: [Request], priority: Int) -> Int {
  requests.sum(request => if request.priority == priority { request.amount.units } else { 0 })
}

// The cents that are asked for ahead of a priority.
pub spec fn asked_before(requests: [Request], priority: Int) -> Int {
  requests.sum(request => if request.priority < priority { request.amount.units } else { 0 })
}

// Whether `paid` is within a cent of a request's exact share of what higher priorities leave for
// its own. If there's enough for all of those, or nothing, that leaves only one answer.
pub spec fn is_fair(paid: Int, request: Request, requests: [Request], net: Int) -> Bool {
  asked = asked_at(requests, request.priority)
  available = (net - asked_before(requests, request.priority)).clamp(0, asked)
  if asked == 0 { return paid == 0 }
  -asked < paid * asked - available * request.amount.units < asked
}

// Returns what each request is paid. When equal priorities shrink, a spare cent goes to the one
// that lost most by rounding, or else to the earliest.
pub fn divide(net: Dollars, requests: [Request]) -> List<Usd> {
  claim result.size == requests.size
  claim every i in 0..requests.size { is_fair(result[i].units, requests[i], requests, net.units) }

  // No money is made up, and none is held back while a request is short.
  claim result.sum(paid => paid.units)
    == min(net.units, requests.sum(request => request.amount.units))

  // Nobody is overpaid or charged.
  claim every i in 0..requests.size { 0 <= result[i] <= requests[i].amount }

  // Nobody gets a cent while someone ahead of them is short.
  claim every i in 0..requests.size {
    every j in 0..requests.size {
      if requests[i].priority < requests[j].priority and result[j] > 0 {
        result[i] == requests[i].amount
      }
    }
  }

  short = first_short_priority(net, requests) else return requests.map(request => request.amount)

  weights = requests.map(request => if request.priority == short.priority {
    request.amount.units
  } else {
    0
  })

  shares = short.left.split_by_weights(weights) else panic("something is asked for")

  // Priorities ahead of the short one fit in the wages, and those behind it get no share.
  proof earlier_priorities_count_first(requests, short.priority)

  prove every i in 0..requests.size {
    if requests[i].priority != short.priority { shares[i] == 0 }
  }

  List.filled_by(requests.size, i => {
    if requests[i].priority < short.priority { requests[i].amount } else { shares[i] }
  })
}

// The priority at which the money runs out, and what's left for it.
data Shortfall { priority: Priority, left: Dollars }

fn first_short_priority(net: Dollars, requests: [Request]) -> Shortfall? {
  claim (result is none) == (requests.sum(request => request.amount.units) <= net.units)
  claim if result is some(short) {
    short.left.units == net.units - asked_before(requests, short.priority)
      and short.left.units < asked_at(requests, short.priority)
  }

  var left = net
  for priority in 1..lowest_priority + 1 {
    // Every higher priority has been filled.
    invariant left.units == net.units - asked_before(requests, priority)
    invariant left >= 0

    asked =
      requests.sum(request => if request.priority == priority { request.amount.units } else { 0 })
    if asked > left.units { return Shortfall { priority, left } }
    left -= Usd.units(asked)
  }

  none
}

proof fn earlier_priorities_count_first(requests: [Request], priority: Int) {
  claim every request in requests {
    if request.priority < priority {
      asked_before(requests, request.priority) + asked_at(requests, request.priority)
        <= asked_before(requests, priority)
    }
  }

  claim every request in requests {
    if request.priority > priority {
      asked_before(requests, priority) + asked_at(requests, priority)
        <= asked_before(requests, request.priority)
    }
  }
}
