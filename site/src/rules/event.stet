// The things that happen to a family and are worth telling.
import ./recall { Recall }

pub type Happening =
  | recalled(Recall)
  | found_dry(place: Size)
  | began_exploring
  | discovered(place: Size)
  | drank(place: Size, followed: Recall?)

pub data Event { herd: Int, year: Size, what: Happening }
