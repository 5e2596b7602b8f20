<svg xmlns="http://www.w3.org/2000/svg" viewBox="0 0 36 36">
  <rect width="36" height="36" rx="8" fill="#1b1613"/>
  <path d="M9 22 8 13l9-6 11 5-1 11-8 6" fill="none" stroke="#f5b544" stroke-width="2.2" stroke-linecap="round" stroke-linejoin="round"/>
  <path d="m19 29-10-7" stroke="#ff7a6b" stroke-width="2.2" stroke-dasharray="2.4 2"/>
  <circle cx="9" cy="22" r="2.6" fill="#f6efe4"/>
</svg>
