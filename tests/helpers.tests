// What any test in this folder may share.
import weave { Origin }

pub fn place_of(origin: Origin) -> Size {
  match origin {
    :kept(place) | :made(place, _, _) => place
  }
}
