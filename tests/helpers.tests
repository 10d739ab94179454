// What any test in this folder may share.
import weave { Origin }

// How a user's closure fails. The models' closures say which part they were given.
pub data Stopped { part: List<Int> = [] }

pub fn place_of(origin: Origin) -> Size {
  match origin {
    :kept(place) | :made(place, _, _) => place
  }
}
