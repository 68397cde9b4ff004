// What the tests of several modules use.
import ./index { Retired }

// A version of sector 0 that the moments `from..to` show.
pub fn shown_in(from: Size, to: Size) -> Retired {
  Retired { track: :sector(0), made_at: from, replaced_at: to }
}
