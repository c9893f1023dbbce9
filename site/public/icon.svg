<svg xmlns="http://www.w3.org/2000/svg" viewBox="0 0 32 32">
  <rect width="32" height="32" rx="7" fill="#1f5f8b"/>
  <path d="M5 13Q10 29 16 6Q22 29 27 13Z" fill="#f2b63d"/>
  <path d="M4 13H28" stroke="#fff" stroke-width="2.2" stroke-linecap="round"/>
</svg>
