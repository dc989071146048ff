<svg xmlns="http://www.w3.org/2000/svg" viewBox="-86 -48 104 104">
  <rect x="-86" y="-48" width="104" height="104" rx="20" fill="#17352f"/>
  <path fill="#f1e4c3" d="M6-4C6-22-12-28-28-24C-44-21-62-20-70-12C-76-6-75 2-72 5l5 10 5-10 5 10 5-10 5 10 5-10L-22 6C-12 14 4 12 6-4ZM0 14C-4 28-20 31-34 32L-63 34C-69 33-69 27-64 26L-24 19Z"/>
  <path fill="#17352f" d="M-26-11a7 7 0 1 0 14 0a7 7 0 1 0-14 0ZM-52-8a9 5 0 1 0 18 0a9 5 0 1 0-18 0Z"/>
</svg>
