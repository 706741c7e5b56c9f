// Why the aunt's account has one load on a track, when another would have left the same.
import ./doubt { Leaning, doubts_of }
import ./errands { Errand }
import ./evidence { Evidence }
import ./reconstruction { Swap, likeliest_with }
import ./ride { Ride }

// What tells against the likeliest ride that makes a swap, beside the account that she gave.
pub type Objection =
  | against_story
  | fetched_before
  | more_fetched_before
  | less_simple
  | less_suspicious
  | just_as_likely

// The leaning and the story have to be those that led her to the account.
pub fn objection_to(
  swap: Swap,
  account: Ride,
  evidence: Evidence,
  leaning: Leaning,
  told: Errand?,
) -> Objection {
  other = likeliest_with(evidence, swap, leaning, told) else return :against_story
  (hers, its) = (doubts_of(account, evidence.day, leaning), doubts_of(other, evidence.day, leaning))
  if its.repeats > hers.repeats {
    is_the_rival = leaning.noted.has(swap.rival) and not leaning.noted.has(swap.errand)
    return if is_the_rival { :fetched_before } else { :more_fetched_before }
  }

  if its.intricacy > hers.intricacy { return :less_simple }
  if its.total > hers.total { :less_suspicious } else { :just_as_likely }
}
