<svg xmlns="http://www.w3.org/2000/svg" viewBox="0 0 32 32">
  <rect width="32" height="32" rx="7" fill="#0f3f47"/>
  <path d="M8 10l5 10M24 10l-5 10M5 26l6-4M27 26l-6-4" stroke="#f0613f" stroke-width="2.5"/>
  <ellipse cx="16" cy="21" rx="8" ry="6" fill="#f0613f"/>
  <circle cx="8" cy="9" r="5" fill="#fff"/>
  <circle cx="24" cy="9" r="5" fill="#ffd75e"/>
</svg>
