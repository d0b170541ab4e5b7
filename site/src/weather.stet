// The clouds, the sun and the stars behind the islands.

// Each cloud has its height on the screen and its width, in percent, and the seconds that it takes
// to cross.
const clouds = [
  (12, 15, 190), (30, 10, 260), (48, 19, 150), (66, 13, 220), (74, 34, 130), (82, 44, 170),
  (20, 8, 300),
]

pub view Weather() {
  <div class="weather" aria-hidden="true">
    <svg class="stars">
      // Multiples of primes scatter the stars without any pattern that the eye can find.
      for star in 0..70 {
        <circle
          cx="{star * star * 37 % 101}%"
          cy="{star * 53 % 71}%"
          r={0.6 + F64(star % 3) * 0.4}
        />
      }
    </svg>
    <div class="sun"></div>
    for i, (top, width, seconds) in clouds key i {
      <svg
        class="cloud"
        viewBox="0 0 200 72"
        style.top="{top}%"
        style.width="{width}vmax"
        style.animation-duration="{seconds}s"
        style.animation-delay="{-seconds * (i * 43 % 100) / 100}s"
      >
        <path d="M20 72a19 19 0 0 1 2-38a24 24 0 0 1 36-9a33 33 0 0 1 63 1a24 24 0 0 1 38 15a16 16 0 0 1 22 0a16 16 0 0 1 1 31Z"/>
      </svg>
    }
  </div>
}
