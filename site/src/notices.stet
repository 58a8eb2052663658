// What the pad has to tell of the reader's gifts: its two notices, and the report of a repeat.
import ./rules/gift { Pair }
import ./rules/year { Repeat }
import ./town/errands { Errand }

// The pair whose gift was last asked to be more than its giver can pay for.
pub var stopped: Pair? = none

// The errands that gifts have sent back to their recorded hours. They add up until they're dropped.
pub var returned: List<Errand> = []

// The gift that was last repeated.
pub var report: Repeat? = none

pub fn tell_of_gift(pair: Pair, was_too_many: Bool, sent_back: [Errand]) {
  @stopped = if was_too_many { pair } else { none }
  @returned += sent_back
}

pub fn tell_of_repeat(done: Repeat) { @report = done }

// The report stays.
pub fn drop_notices() {
  @stopped = none
  @returned = []
}

pub fn drop_report() { @report = none }
