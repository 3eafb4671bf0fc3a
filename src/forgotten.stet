// What's left of the users that a service has forgotten. It has none of their addresses.
import addr { Addr }
import bytes { Bytes }
import ./watch { Day }

pub type Forgotten {
  pub readonly count: Size = 0,  // A user who's forgotten twice counts twice.
  last_call: Day? = none,        // the latest that any of them made
  // What `last_call` was when each of these callers was declared, since none has been forgotten
  // from then on.
  spared: Map<Addr, Day?> = Map(),
}
  claim every _, day in @spared {
    if day is some(earlier) { @last_call is some(latest) and latest >= earlier }
  }

pub Forgotten is Bytes

pub fn Forgotten.new() -> Forgotten { Forgotten {} }

// The latest day on which `address` may have made a call that has been forgotten.
pub fn Forgotten.last_call_of(self, address: Addr) -> Day? {
  if @spared.get(address) is some(day) { day } else { @last_call }
}

pub spec fn Forgotten.allows_for(self, address: Addr, call: Day) -> Bool {
  @last_call_of(address) is some(latest) and latest >= call
}

// No call that was allowed for is lost.
pub spec fn Forgotten.follows(self, before: Forgotten) -> Bool {
  every address: Addr {
    if before.last_call_of(address) is some(call) { @allows_for(address, call) }
  }
}

// Notes that `count` more were forgotten, and that none of them is among the `declared`.
pub fn Forgotten.add(edit self, count: Size, last_call: Day, declared: [Addr]) {
  claim @count == old @count + count and @follows(old self)
  claim every address: Addr {
    if declared.has(address) {
      @last_call_of(address) == (old self).last_call_of(address)
    } else {
      @allows_for(address, last_call)
    }
  }

  @count += count
  @spared = Map.of(declared, address => (address, @last_call_of(address)))
  @last_call = max(last_call, @last_call else last_call)
}
