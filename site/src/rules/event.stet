// The things that happen to a family and are worth telling.
import ./elephant { Elephant }
import ./recall { Recall }

pub type Cause = old_age | thirst

// `lost_places` are those that nobody else in the family remembers.
pub type Happening =
  | recalled(Recall)
  | found_dry(place: Size)
  | began_exploring
  | discovered(place: Size)
  | drank(place: Size, followed: Recall?)
  | born(calf: Int)
  | died(elephant: Elephant, cause: Cause, lost_places: List<Size>)
  | died_out
  | split_from(herd: Int)
  | joined(herd: Int)
  | wandered_in

pub data Event { herd: Int, year: Size, what: Happening }
