<svg xmlns="http://www.w3.org/2000/svg" viewBox="0 0 32 32">
  <rect width="32" height="32" rx="4" fill="#e2d6ba"/>
  <path d="M26 8A11 11 0 1 0 26 24Z" fill="#7f9f4d"/>
  <path d="M26 8A11 11 0 1 0 26 24" fill="none" stroke="#2b2118" stroke-width="3"/>
  <circle cx="19" cy="16" r="4" fill="#e2d6ba" stroke="#2b2118" stroke-width="2"/>
</svg>
