<svg xmlns="http://www.w3.org/2000/svg" viewBox="0 0 32 32">
  <path d="M2 17l5 7 5 1 4 7 4-7 5-2 5-6z" fill="#a5704a"/>
  <ellipse cx="16" cy="16" rx="14.5" ry="6" fill="#7cc85a"/>
  <rect x="7.5" y="2.5" width="17" height="13" rx="2" fill="#e63e35"/>
  <path d="M10 6l6 5 6-5" fill="none" stroke="#fff" stroke-width="2"/>
</svg>
