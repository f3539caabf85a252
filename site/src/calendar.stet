// The date on the player's own clock.

// Days are counted from 1 January 1970. A day's number is also the seed of its deal, so everyone
// gets the same deal on the same date.
pub fn today() -> Int {
  (Clock.now() + 1m * Window.utc_offset_minutes()).ms().floor_div(24h.ms())
}
