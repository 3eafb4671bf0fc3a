// What's left of the users that a service has forgotten. It has none of their addresses.
import bytes { Bytes }

pub type Forgotten {
  pub readonly count: Size = 0,  // A user who's forgotten twice counts twice.
}

pub Forgotten is Bytes

pub fn Forgotten.new() -> Forgotten { Forgotten {} }

pub fn Forgotten.add(edit self, count: Size) { @count += count }
