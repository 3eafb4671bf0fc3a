// What the operator asks of one service before it's retired.
import addr
import ./habits { Habit }

pub type Length = Duration where it > 0s
pub type Gap = Duration where 0s <= it <= 1h
pub type Count = Int where it >= 1

// What the operator says of one caller. It's never saved, so it applies to past days too.
pub data Declaration { name: Text, habits: List<Habit> = [], missed_visits: Count? = none }

pub data Policy {
  health_checkers: List<addr.Net> = [],
  quiet_period: Length = 24h * 35,  // Long enough for any monthly caller to show itself.
  first_trial: Length = 24h * 7,
  between_trials: Length = 24h,
  trials: Count = 3,
  missed_visits: Count = 3,
  allowed_gap: Gap = 0s,
  forget_after: Length? = none,
  declared: Map<addr.Addr, Declaration> = Map(),  // in the config's order
}

pub fn Policy.is_health_checker(self, address: addr.Addr) -> Bool {
  claim result == any network in @health_checkers { network.contains(address) }

  @health_checkers.any(network => network.contains(address))
}

pub fn Policy.visits_to_miss(self, address: addr.Addr) -> Count {
  claim result
    == if @declared.get(address) is some(caller) and caller.missed_visits is some(own) {
      own
    } else {
      @missed_visits
    }

  @declared.get(address)?.missed_visits else @missed_visits
}
