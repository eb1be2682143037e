<svg xmlns="http://www.w3.org/2000/svg" viewBox="0 0 32 32">
  <rect x="8" y="2" width="16" height="5" rx="1.5" fill="#b8442a"/>
  <rect x="5" y="8" width="22" height="22" rx="5" fill="#f3e6c8" stroke="#2d5a3d" stroke-width="2"/>
  <path d="M6 18h20v7a4 4 0 0 1-4 4H10a4 4 0 0 1-4-4z" fill="#2d5a3d"/>
</svg>
