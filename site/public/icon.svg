<svg xmlns="http://www.w3.org/2000/svg" viewBox="0 0 32 32">
  <rect width="32" height="32" rx="6" fill="#17493f"/>
  <path d="M19 13L14 20L8 18L4 23M14 20L13 25L8 28M19 13L12 10L11 5M19 13L25 18" fill="none" stroke="#f0cd78" stroke-width="3" stroke-linecap="round" stroke-linejoin="round"/>
  <circle cx="23" cy="8" r="4" fill="#f0cd78"/>
</svg>
