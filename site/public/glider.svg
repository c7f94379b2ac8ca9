<svg xmlns="http://www.w3.org/2000/svg" viewBox="0 0 520 200" fill="#fff">
  <g opacity=".14">
    <path d="M20 182a22 22 0 0 1 26-26 32 32 0 0 1 60-10 24 24 0 0 1 38 14 14 14 0 0 1 12 22z"/>
    <path d="M392 62a16 16 0 0 1 19-19 24 24 0 0 1 45-7 18 18 0 0 1 28 10 10 10 0 0 1 9 16z"/>
  </g>
  <path d="M0 58c70 0 120 14 196 32" fill="none" stroke="#fff" stroke-width="1.5" stroke-dasharray="2 7" stroke-linecap="round" opacity=".55"/>
  <g transform="translate(300 108) rotate(7)">
    <path d="M-2-6-62-76l-3-8 5 3 3 4L20-8z" opacity=".8"/>
    <path d="M-92-2-100-33h9L-77-3C-40-3-12-9 18-11c24-2 46 3 54 10 3 3-4 8-26 9C10 10-20 2-92 2z"/>
    <path d="m-112-40 7-1 22 13-8 1z"/>
    <path d="M28-11c15 0 29 3 37 7-12 3-28 2-37-7z" fill="#0d3f73"/>
    <path d="M-4-5 22-6 96 76l1-8 3 13-10-1z"/>
    <path d="m80 69 10 11 10 1-15-17z" fill="#ff9440"/>
  </g>
</svg>
