// What's left of the users that a service has forgotten. It has none of their addresses.
import addr { Addr }
import bytes { Bytes }
import ./watch { Day }

pub type Forgotten {
  pub readonly count: Size = 0,  // A user who's forgotten twice counts twice.
  last_call: Day? = none,        // the latest that any of them made
  // What `last_call` was when each of these callers was declared, since none has been forgotten
  // from then on.
  spared: Map<Addr, Day?> = Map(),
}

pub Forgotten is Bytes

pub fn Forgotten.new() -> Forgotten { Forgotten {} }

// The latest day on which `address` may have made a call that has been forgotten.
pub fn Forgotten.last_call_of(self, address: Addr) -> Day? {
  if @spared.get(address) is some(day) { day } else { @last_call }
}

// Notes that `count` more were forgotten, and that none of them is among the `declared`.
pub fn Forgotten.add(edit self, count: Size, last_call: Day, declared: [Addr]) {
  @count += count
  @spared = Map.of(declared, address => (address, @last_call_of(address)))
  @last_call = max(last_call, @last_call else last_call)
}
