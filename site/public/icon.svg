<svg xmlns="http://www.w3.org/2000/svg" viewBox="0 0 32 32">
  <path d="M 11 13 l 3 -8" stroke="#8494a1" stroke-width="3"/>
  <circle cx="14" cy="5" r="4" fill="#e5483c"/>
  <rect x="1" y="12" width="30" height="19" rx="3" fill="#a8623a"/>
  <g fill="#fffaf0"><circle cx="10" cy="21" r="5"/><circle cx="22" cy="21" r="5"/></g>
  <g fill="#1d1712"><circle cx="9" cy="20" r="2.5"/><circle cx="21" cy="20" r="2.5"/></g>
</svg>
