<svg xmlns="http://www.w3.org/2000/svg" viewBox="0 0 32 32">
  <rect width="32" height="32" rx="7" fill="#1d3357"/>
  <g fill="none" stroke-width="7" stroke-dasharray="2.5 3.5">
    <path d="M15 29V21Q15 12 7 4" stroke="#ffc24d"/>
    <path d="M17 26V21Q17 12 26 3" stroke="#7fe0ee"/>
  </g>
</svg>
