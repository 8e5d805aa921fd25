part of cycle

spec fn recurs(division: Division, place: Int, length: Int) -> Bool {
  division.remainder_after(place) == division.remainder_after(place + length)
}

proof fn digits_follow_remainders(division: Division, lead_in: Int, length: Int) {
  require lead_in >= 0, length >= 1, recurs(division, lead_in, length)
  claim repeats(division, lead_in, length)

  prove every place: Count {
    if place.value > lead_in {
      division.digit_at(place.value) == division.digit_at(place.value + length)
    }
  } by {
    same_from_here(division, lead_in, lead_in + length, place.value - 1 - lead_in)
  }
}

// While two runs of digits agree, the gap between their remainders is multiplied by the base at
// each step. It can't grow past the denominator, so it has to be 0.
proof fn remainders_follow_digits(division: Division, lead_in: Int, length: Int, place: Int) {
  require repeats(division, lead_in, length), place >= lead_in
  decreases division.denominator - gap(division, place, length)
  claim recurs(division, place, length)

  if gap(division, place, length) > 0 {
    next = Count { value: place + 1 }
    prove division.digit_at(next.value) == division.digit_at(next.value + length)
    remainders_follow_digits(division, lead_in, length, place + 1)
  }
}

spec fn gap(division: Division, place: Int, length: Int) -> Int {
  difference = division.remainder_after(place) - division.remainder_after(place + length)
  max(difference, -difference)
}

proof fn recurs_again(division: Division, place: Int, length: Int, times: Int) {
  require place >= 0, length >= 0, times >= 0, recurs(division, place, length)
  claim recurs(division, place, times * length)

  if times > 0 {
    recurs_again(division, place, length, times - 1)
    same_from_here(division, place, place + length, (times - 1) * length)
  }
}

// A remainder that recurs is on the cycle, so it recurs after any length that another one does.
proof fn shares_lengths(
  division: Division,
  place: Int,
  length: Int,
  other: Int,
  other_length: Int,
) {
  require place >= 0, length >= 1, recurs(division, place, length)
  require other >= 0, other_length >= 0, recurs(division, other, other_length)
  claim recurs(division, place, other_length)

  far = place + other * length
  recurs_again(division, place, length, other)
  same_from_here(division, place, far, other_length)
  same_from_here(division, other, other + other_length, far - other)
}

proof fn none_is_shorter(division: Division, repeating: Division, multiple: Int, cycle: Cycle) {
  require repeating.remainder == division.remainder_after(cycle.lead_in)
  require repeating.denominator == division.denominator, repeating.base == division.base
  require multiple >= 1, recurs(division, cycle.lead_in, multiple)
  require every earlier in 0..cycle.lead_in { not recurs(division, earlier, multiple) }
  require order.divides_every_return(repeating, cycle.length)
  claim is_shortest(division, cycle)

  prove every lead_in: Count {
    every length: Count {
      if repeats(division, lead_in.value, length.value) {
        lead_in.value >= cycle.lead_in and length.value >= cycle.length
      }
    }
  } by {
    remainders_follow_digits(division, lead_in.value, length.value, lead_in.value)

    // An earlier start would also recur after `multiple` places, so the search would have found it.
    shares_lengths(division, lead_in.value, length.value, cycle.lead_in, multiple)
    shares_lengths(division, cycle.lead_in, multiple, lead_in.value, length.value)
    carries_on(division, repeating, cycle.lead_in, length.value)
  }
}

proof fn ends_at_lead_in_or_never(division: Division, lead_in: Int, length: Int) {
  require lead_in >= 0, length >= 1, recurs(division, lead_in, length)
  claim (division.remainder_after(lead_in) == 0) == any exponent: Count {
    divides_power(reduced_denominator(division), division.base, exponent.value)
  }

  claim if division.remainder_after(lead_in) == 0 { is_all_zeros_after(division, lead_in) }

  if division.remainder_after(lead_in) == 0 {
    ends_where_power_divides(division, lead_in)
    prove every place: Count {
      if place.value > lead_in { division.digit_at(place.value) == 0 }
    } by {
      zero_stays(division, lead_in, place.value - 1)
    }
  } else {
    prove every exponent: Count {
      if exponent.value >= 0 {
        not divides_power(reduced_denominator(division), division.base, exponent.value)
      }
    } by {
      recurs_again(division, lead_in, length, exponent.value)
      zero_stays(division, exponent.value, lead_in + exponent.value * length)
    }
  }
}

proof fn zero_stays(division: Division, early: Int, late: Int) {
  require 0 <= early <= late
  claim if division.remainder_after(early) == 0 { division.remainder_after(late) == 0 }

  if early < late { zero_stays(division, early, late - 1) }
}

proof fn ends_where_power_divides(division: Division, places: Int) {
  require places >= 0
  claim (division.remainder_after(places) == 0)
    == divides_power(reduced_denominator(division), division.base, places)

  remainder_by_power(division, places)
  arithmetic_spec.cancel_gcd(
    division.remainder,
    division.denominator,
    Int(division.base).power(places),
  )
}

// Past the lead-in, the remainders repeat as the digits do.
pub proof fn remainder_recurs(division: Division, cycle: Cycle, place: Int) {
  require cycle.is_of(division), place >= cycle.lead_in
  claim division.remainder_after(place + cycle.length) == division.remainder_after(place)

  remainders_follow_digits(division, cycle.lead_in, cycle.length, place)
}

pub proof fn turns_change_nothing(division: Division, cycle: Cycle, place: Int) {
  require cycle.is_of(division), place >= cycle.lead_in

  spec early = cycle.lead_in + (place - cycle.lead_in) % cycle.length
  claim division.remainder_after(place) == division.remainder_after(early)

  remainder_recurs(division, cycle, early)

  // A remainder that comes back after one turn does so after any number of them.
  recurs_again(division, early, cycle.length, (place - cycle.lead_in) / cycle.length)
}

// A remainder that came twice in one turn would make a shorter cycle.
pub proof fn differs_within_turn(division: Division, cycle: Cycle, early: Int, late: Int) {
  require cycle.is_of(division), 0 <= early < late < early + cycle.length
  claim division.remainder_after(early) != division.remainder_after(late)

  if recurs(division, early, late - early) {
    (lead_in, length) = (Count { value: early }, Count { value: late - early })
    digits_follow_remainders(division, lead_in.value, length.value)
  }
}

pub proof fn has_period_from(division: Division, cycle: Cycle, place: Int) {
  require cycle.is_of(division), place >= cycle.lead_in
  claim order.has_period(division.after(place), cycle.length)

  here = division.after(place)
  remainder_recurs(division, cycle, place)
  carries_on(division, here, place, cycle.length)
  prove every late in 0..cycle.length {
    every early in 0..late { here.remainder_after(early) != here.remainder_after(late) }
  } by {
    carries_on(division, here, place, early)
    carries_on(division, here, place, late)
    differs_within_turn(division, cycle, place + early, place + late)
  }
}

pub proof fn repeating_never_ends(division: Division, cycle: Cycle, place: Int) {
  require cycle.is_of(division), not cycle.terminates, place >= 0
  claim division.remainder_after(place) != 0

  remainder_recurs(division, cycle, cycle.lead_in)
  ends_at_lead_in_or_never(division, cycle.lead_in, cycle.length)
}
