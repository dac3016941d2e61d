<svg xmlns="http://www.w3.org/2000/svg" viewBox="0 0 32 32" stroke="#2a2233" stroke-width="1.2" stroke-linejoin="round">
  <rect width="32" height="32" rx="7" fill="#7cc6cf" stroke="none"/>
  <path d="M8 33V16h7v17M10 8 7 3m5 5V2m2 6 3-5" fill="#f4a99a"/>
  <path d="m19 11 12 5-12 3z" fill="#f4b92e"/>
  <ellipse cx="13" cy="14" rx="8.5" ry="7" fill="#f4a99a"/>
  <circle cx="14.5" cy="13" r="3.8" fill="#fff"/>
  <circle cx="15.5" cy="13" r="1.2" fill="#2a2233"/>
</svg>
