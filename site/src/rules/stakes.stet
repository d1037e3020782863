// What she stands to lose by ending the outing now. The page asks first just when there's
// something.
import ./harvest { NestSize }
import ./memory { Memory }
import ./outing { Outing }

// A comb on the ground comes with the size of her next nest, if she goes now and if she waits for
// the bird to eat it.
pub type Loss =
  | unfound_nest
  | untouched_nest(combs: Int)
  | comb_on_ground(if_gone: NestSize, if_fed: NestSize)

pub fn loss_by_going(trip: Outing, remembered: Memory) -> Loss? {
  // She has nothing to lose just when she has smoked or begun a cut, and no comb is on the ground.
  // A cut that's begun without smoke is a sting.
  claim (result is none)
    == (trip.haul.puffs.size + trip.haul.stings.size > 0 and trip.haul.wax is none)

  haul = trip.haul
  if not trip.is_nest_found { return Loss.unfound_nest }
  if haul.is_untouched() { return Loss.untouched_nest(haul.in_nest) }
  if haul.wax is none { return none }
  has_honey = haul.in_bag > 0
  Loss.comb_on_ground(
    remembered.nest_after(has_honey, not haul.meals.is_empty()),
    remembered.nest_after(has_honey, true),
  )
}
