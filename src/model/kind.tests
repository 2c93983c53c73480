// The model says which kinds of case each route is, so that a test can see that each comes up
// often.
pub type Kind =
  // The way out
  | passed
  | broken_restriction
  | direct_warning
  // One error or warning
  | above_ceiling
  | unknown_waypoint
  | unknown_airway
  | off_airway
  | unsettled_start
  | tie
  | goes_nowhere
  | gap
  | wrong_way
  | too_low
  | too_high
  | namesake
  // With --return
  | refused_going_out
  | refused_coming_back
  | passed_both_ways
  | repeated_warning
  | new_warning
  // With --fit
  | wrong_way_too
  | no_fit
  | steady_only
  | stepped_only
  | both_offers
  | hump
  | dip
  // With both options
  | no_way_back
  | comes_home
