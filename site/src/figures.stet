// The drawings that aren't buildings or bridges. Each has the middle of its square at 0, 0.
import ./perspective { Point }

pub view Ground(is_anchored: Bool) {
  <g class="ground" class.anchored={is_anchored}>
    <path class="earth" d="M-47 4L-39 27L-28 33L-20 50L-9 52L1 68L13 50L24 46L31 31L41 24L47 4Z"/>
    <path class="earth-shade" d="M47 4L41 24L31 31L24 46L13 50L1 68L5 44L14 20Z"/>
    <path class="earth-light" d="M-47 4L-39 27L-28 33L-20 50L-17 36L-24 16Z"/>
    <ellipse class="turf-edge" cy="4" rx="48" ry="28"/>
    <ellipse class="turf" rx="48" ry="27"/>
    <path
      class="tufts"
      d="M-34 5l1.5 -4l1.5 4M27 12l1.5 -4l1.5 4M-13 19l1.5 -4l1.5 4M33 -3l1.5 -4l1.5 4"
    />
  </g>
}

const anchor_outline =
  "M0 0V34M-8 13H8M-15 23Q-12 34 0 34Q12 34 15 23M-17 27L-15 22L-10 25M17 27L15 22L10 25"

pub view Anchor() {
  <g class="anchor" transform="translate(0 49) scale(0.8)">
    <path class="anchor-edge" d={anchor_outline}/>
    <path class="anchor-iron" d={anchor_outline}/>
  </g>
}

pub view Rock() {
  <g class="rock">
    <path
      fill="#57507a"
      d="M-34 2L-25 -20L-17 -14L-5 -48L9 -22L19 -33L33 1L20 20L12 21L1 44L-14 22L-24 18Z"
    />
    <path fill="#7d76a3" d="M-34 2L-25 -20L-17 -14L-5 -48L-3 -8L-12 9ZM9 -22L19 -33L17 -4Z"/>
    <path fill="#3b3559" d="M33 1L20 20L12 21L1 44L-14 22L-24 18L-34 2L-12 9L6 13Z"/>
    <path fill="#57507a" d="M31 26L37 23L38 31L33 35ZM-32 29L-27 27L-27 34Z"/>
  </g>
}

pub view Carrier(is_walking: Bool, faces_left: Bool) {
  <ellipse rx="8" ry="3.2" fill="#1d2b1d" opacity="0.3"/>
  <g class="carrier-body" class.walking={is_walking} class.facing-left={faces_left}>
    <path d="M-2.6 0V-8M2.6 0V-8" stroke="#232a4a" stroke-width="3.4" stroke-linecap="round"/>
    <path
      d="M-7 -6Q-7 -21 0 -21Q7 -21 7 -6Z"
      fill="#ffc61f"
      stroke="#3a2c10"
      stroke-width="1.6"
      paint-order="stroke"
    />
    <path d="M4 -20L-5 -10" stroke="#7a4a22" stroke-width="1.6"/>
    <rect x="-11" y="-13" width="9.5" height="8" rx="1.8" fill="#8f5426"/>
    <path
      class="scarf"
      d="M3 -20H-4L-13 -22"
      stroke="#e63e35"
      stroke-width="3"
      stroke-linecap="round"
      fill="none"
    />
    <circle cy="-26" r="5.6" fill="#f4c29b"/>
    <path d="M-6 -27Q-6 -34.5 0 -34.5Q6 -34.5 6 -29L10 -27.5Z" fill="#2850b8"/>
    <circle cx="2.8" cy="-25.4" r="0.9" fill="#232a4a"/>
  </g>
}

// The speech bubble over a house that's waiting for a letter.
pub view LetterBubble(at: Point) {
  <g class="letter" transform={at.translation()}>
    <g class="bobbing">
      <path
        d="M-9 -13H9Q16 -13 16 -6V5Q16 12 9 12H-4L-14 19L-12 11Q-16 9 -16 5V-6Q-16 -13 -9 -13Z"
        fill="#e63e35"
        stroke="#fff"
        stroke-width="1.5"
      />
      <rect x="-10" y="-7.5" width="20" height="14" rx="1.5" fill="#fff"/>
      <path d="M-9 -6L0 1L9 -6" fill="none" stroke="#e63e35" stroke-width="1.6"/>
    </g>
  </g>
}

// It holds up the corner of a bent bridge, and takes that bridge's color.
pub view Balloon() {
  <g class="swaying">
    <path d="M0 0V-19" stroke="var(--cord)" stroke-width="1.2"/>
    <path d="M0 -18Q-11 -26 -11 -35A11 11 0 0 1 11 -35Q11 -26 0 -18Z" fill="var(--hue)"/>
    <path
      d="M-6 -35Q-6 -40 -2 -41"
      fill="none"
      stroke="#fff"
      stroke-width="2"
      stroke-linecap="round"
      opacity="0.7"
    />
  </g>
  <circle r="3.6" fill="#f2c14e" stroke="#6d4c1d" stroke-width="1.4"/>
}

// It's left over a house that has had its letter.
pub view Thanks() {
  <g class="thanks" transform="translate(25 -60)">
    <path
      class="popping"
      d="M0 8Q-10 1 -10 -4A5.2 5.2 0 0 1 0 -6A5.2 5.2 0 0 1 10 -4Q10 1 0 8Z"
      fill="#ff7fa8"
      stroke="#fff"
      stroke-width="1.5"
    />
  </g>
}

pub view Crank(is_turning: Bool) {
  <g transform="translate(19 -11)">
    <path d="M-7 10L0 0L7 10" fill="none" stroke="#5b3a29" stroke-width="3" stroke-linecap="round"/>
    <g
      class.turning={is_turning}
      fill="none"
      stroke="#2b3147"
      stroke-width="2"
      stroke-linecap="round"
    >
      <circle r="7" fill="#f2c14e"/>
      <path d="M-10 0H10M0 -10V10M-7 -7L7 7M-7 7L7 -7" stroke-width="1.5"/>
    </g>
  </g>
}

// It points down at whatever a hint says to choose.
pub view Signpost() {
  <path
    class="bobbing"
    d="M0 0L-15 -17H-7V-32H7V-17H15Z"
    fill="#ffd93b"
    stroke="#27254a"
    stroke-width="2.2"
    stroke-linejoin="round"
  />
}
