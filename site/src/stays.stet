// How many days after arriving at a ranch an animal can be shipped on.
import ./calendar { Day }
import ./records { Days, Place }
import ./rows { keeps_stay }

pub data Stay { shortest: Days? = none, longest: Days? = none }

pub fn stay_at(place: Place) -> Stay {
  Stay { shortest: place.shortest_stay, longest: place.longest_stay }
}

pub fn Stay.is_given(self) -> Bool { @shortest is not none or @longest is not none }

pub fn Stay.is_sound(self) -> Bool { @longest is none or (@shortest else 0) <= (@longest else 0) }

// The two ends of the dates on which cattle that leave on a day could have arrived.
pub fn Stay.first_arrival(self, left: Day) -> Day? { left - (try @longest) }
pub fn Stay.last_arrival(self, left: Day) -> Day { left - (@shortest else 0) }

pub type Timing = too_early | in_time | too_late

// Judges an arrival by a day on which cattle left.
pub fn Stay.timing(self, arrived: Day, left: Day) -> Timing {
  claim (result == :in_time) == keeps_stay(self, arrived, left)
  claim (result == :too_early) == (@longest is some(longest) and left - arrived > longest)

  if @first_arrival(left) is some(first) and arrived < first { return :too_early }
  if arrived > @last_arrival(left) { :too_late } else { :in_time }
}

// As in "30 to 90 days".
pub fn Stay.span(self) -> Text? {
  match (@shortest, @longest) {
    (none, none) => none
    (some(shortest), none) => "at least {days_text(shortest)}"
    (none, some(longest)) => "at most {days_text(longest)}"
    (some(shortest), some(longest)) if shortest == longest => days_text(longest)
    (some(shortest), some(longest)) => "{shortest.with_commas()} to {days_text(longest)}"
  }
}

fn days_text(days: Int) -> Text { days.with_noun("day", "days") }
