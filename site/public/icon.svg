<svg xmlns="http://www.w3.org/2000/svg" viewBox="0 0 32 32">
  <rect width="32" height="32" rx="7" fill="#8a2b2b"/>
  <g stroke="#fffdf8" stroke-width="2.5">
    <path d="M11 9v14M18 9h8M18 23h5" stroke-linecap="round"/>
    <circle cx="11" cy="9" r="3" fill="#fffdf8"/>
    <circle cx="11" cy="23" r="3" fill="#8a2b2b"/>
  </g>
</svg>
