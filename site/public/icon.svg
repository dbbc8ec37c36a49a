<svg xmlns="http://www.w3.org/2000/svg" viewBox="0 0 64 64">
  <rect width="64" height="64" rx="12" fill="#12163a"/>
  <path d="M32 5Q48 18 54 53Q32 64 10 53Q16 18 32 5Z" fill="#efbd55"/>
  <path d="M21 20Q32 25 43 20M13 41Q32 50 51 41" fill="none" stroke="#c81e6a" stroke-width="9"/>
</svg>
