<svg xmlns="http://www.w3.org/2000/svg" viewBox="-12 -12 24 24">
  <circle r="12" fill="#a63d2a"/>
  <path d="M-6 -7 h2 c-9 19 17 19 8 0 h2" fill="none" stroke="#f6cf65" stroke-width="3"/>
</svg>
