// What stands on each island. Each drawing has the middle of its island at 0, 0.
import ./places { Place }

pub view Building(place: Place) {
  match place {
    :post_office => <PostOffice/>
    :cottage => <Cottage/>
    :windmill => <Windmill/>
    :lighthouse => <Lighthouse/>
    :bakery => <Bakery/>
    :observatory => <Observatory/>
    :tent => <BigTop/>
    :grove => <Grove/>
    :meadow => <Meadow/>
    :spring => <Spring/>
  }
}

view House(wall: Literal, roof: Literal) {
  <path d="M-20 -8L4 5V-15L-20 -28Z" fill={wall}/>
  <path d="M4 5L21 -5V-25L12.5 -35L4 -15Z" fill={wall}/>
  <path class="shade" d="M4 5L21 -5V-25L12.5 -35L4 -15Z"/>
  <path d="M-24 -28L3 -13L13 -36L-13 -50Z" fill={roof}/>
  <path d="M13 -36L23 -24" stroke={roof} stroke-width="3" stroke-linecap="round"/>
  <path d="M-7 -1L0 2.8V-9L-7 -12.8Z" fill="#5b3a29"/>
  <path class="window" d="M-17 -12L-11 -8.8V-15.5L-17 -18.7ZM9 -6L16 -10V-18L9 -14Z"/>
}

view PostOffice() {
  <path d="M0 -42V-68" stroke="#4a3b3b" stroke-width="1.6"/>
  <path class="flag" d="M0 -68L19 -63L0 -57Z" fill="#ffd24d"/>
  <House wall="#fff4dc" roof="#d8433b"/>
  <rect x="-31" y="-13" width="8" height="14" rx="3.5" fill="#d8433b"/>
  <path d="M-29 -8h4" stroke="#4a1714" stroke-width="1.4"/>
}

view Cottage() {
  <House wall="#fdf8ef" roof="#d9a544"/>
  <circle cx="-25" cy="-4" r="6" fill="#3f9155"/>
  <circle cx="-27" cy="-6" r="1.5" fill="#ff8fb1"/>
  <circle cx="-22" cy="-3" r="1.5" fill="#ff8fb1"/>
}

view Bakery() {
  <circle class="smoke" cx="-5" cy="-58" r="4"/>
  <circle class="smoke later" cx="-5" cy="-58" r="4"/>
  <rect x="-9" y="-55" width="8" height="14" fill="#a9553d"/>
  <House wall="#ffd9c7" roof="#7a4b3a"/>
  <path d="M-21 -22L3 -9L-1 -3L-25 -16Z" fill="#fff"/>
  <path d="M-23 -19L1 -6" stroke="#e0607e" stroke-width="6.5" stroke-dasharray="4"/>
}

view Windmill() {
  <path d="M-14 -3Q0 6 14 -3L8 -38H-8Z" fill="#f6e7c8"/>
  <path class="shade" d="M3 1.3Q9 0.5 14 -3L8 -38H2Z"/>
  <path d="M-11 -37Q0 -57 11 -37Z" fill="#4f6fae"/>
  <path d="M-6 1V-8Q-2.5 -13 1 -8V1.5Z" fill="#5b3a29"/>
  <rect class="window" x="-3" y="-24" width="5" height="6" rx="1"/>
  <g transform="translate(-1 -39)">
    <g class="sails">
      for turn in [20, 110, 200, 290] {
        <path
          d="M0 0V-27H8V-8H0"
          transform="rotate({turn})"
          fill="#fffdf6"
          stroke="#7a5236"
          stroke-width="1.3"
        />
      }
    </g>
    <circle r="2.4" fill="#7a5236"/>
  </g>
}

view Lighthouse() {
  <circle class="lamp" cy="-52" r="17"/>
  <path d="M-12 -3Q0 5 12 -3L7 -46H-7Z" fill="#fffaf0"/>
  <path
    d="M-10.9 -12Q0 -6 10.9 -12L9.8 -22Q0 -16 -9.8 -22ZM-8.8 -31Q0 -26 8.8 -31L7.8 -39Q0 -35 -7.8 -39Z"
    fill="#e2534a"
  />
  <path class="shade" d="M3 0.8Q8 0 12 -3L7 -46H2Z"/>
  <rect x="-5.5" y="-57" width="11" height="11" fill="#ffe27a"/>
  <path d="M-10 -46H10" stroke="#394466" stroke-width="3" stroke-linecap="round"/>
  <path d="M-8.5 -56L0 -66L8.5 -56Z" fill="#394466"/>
}

view Observatory() {
  <path d="M4 -32L24 -50" stroke="#c9952f" stroke-width="7"/>
  <path d="M21 -47.5L26 -52" stroke="#6d4c1d" stroke-width="9.5"/>
  <path d="M-19 -5Q0 8 19 -5V-22H-19Z" fill="#ece6f7"/>
  <path d="M-20.5 -22Q0 -11 20.5 -22A20.5 22 0 0 0 -20.5 -22Z" fill="#3fa3a0"/>
  <path class="shade" d="M7 0.6Q13 -1 19 -5V-22H20.5A20.5 22 0 0 0 2 -44Q9 -34 7 -17Z"/>
  <path d="M-5 1.3V-8Q-1.5 -13 2 -8V1.5Z" fill="#43386b"/>
  <circle class="window" cx="-12" cy="-10" r="2.6"/>
}

view BigTop() {
  <path d="M0 -42V-58" stroke="#4a3b3b" stroke-width="1.4"/>
  <path class="flag" d="M0 -58L13 -54.5L0 -50Z" fill="#e2534a"/>
  <path d="M-22 -5Q0 9 22 -5L21 -20H-21Z" fill="#fff6e6"/>
  <path d="M-13 -20V-0.5M13 -20V-0.5" stroke="#8d5bd0" stroke-width="6"/>
  <path d="M-6 1.6L0 -14L6 1.6Z" class="window"/>
  <path d="M-25 -19Q0 -8 25 -19Q7 -28 0 -45Q-7 -28 -25 -19Z" fill="#8d5bd0"/>
  <path d="M-15 -15.5L-5 -13.7L0 -45ZM15 -15.5L5 -13.7L0 -45Z" fill="#fff6e6"/>
}

view Grove() {
  for (x, y) in [(3, -12), (-17, -4), (20, -2)] key x {
    <g transform="translate({x} {y})">
      <path d="M0 0V-12" stroke="#6b452d" stroke-width="3.5" stroke-linecap="round"/>
      <circle cy="-21" r="12" fill="#2f8552"/>
      <circle cx="-3" cy="-24" r="8" fill="#4aa863"/>
    </g>
  }
}

view Meadow() {
  for (x, y) in [(-14, -4), (16, -8)] key x {
    <g transform="translate({x} {y})">
      <path d="M-4 0V-5M4 0V-5" stroke="#41363b" stroke-width="2"/>
      <ellipse cy="-9" rx="9.5" ry="6.5" fill="#fffdf8"/>
      <ellipse cx="-9" cy="-11" rx="3.8" ry="3" fill="#41363b"/>
    </g>
  }
}

view Spring() {
  <ellipse cx="-2" cy="-6" rx="23" ry="11" fill="#58b9e6" stroke="#d9f3ff" stroke-width="2"/>
  <path d="M-14 -7h9M2 -3h8" stroke="#d9f3ff" stroke-width="1.5" stroke-linecap="round"/>
  <path d="M22 -9V-24M26 -7V-19" stroke="#2f7a4b" stroke-width="1.6"/>
  <path d="M22 -23V-29M26 -18V-23" stroke="#7a4b3a" stroke-width="3.4" stroke-linecap="round"/>
}
