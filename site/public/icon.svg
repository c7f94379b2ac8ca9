<svg xmlns="http://www.w3.org/2000/svg" viewBox="0 0 32 32">
  <rect width="32" height="32" rx="8" fill="#fff"/>
  <g transform="rotate(35 16 16)" fill="#14599c">
    <path d="M1 14.2 16 12l15 2.2v.9l-15 .5-15-.5z"/>
    <path d="M16 6.5c2 0 1.9 5 .5 12v6h-1v-6c-1.4-7-1.5-12 .5-12z"/>
    <rect x="12.5" y="23.5" width="7" height="1.6" rx=".8"/>
  </g>
</svg>
