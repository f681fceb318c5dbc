<svg xmlns="http://www.w3.org/2000/svg" viewBox="0 0 28 28" fill="#4468cc">
  <path d="M14 5 7 14l-3 9m3-9 5 9M14 5l8 9" fill="none" stroke="#4468cc" stroke-width="1.5"/>
  <circle cx="14" cy="5" r="3.5"/>
  <circle cx="7" cy="14" r="3.5"/>
  <circle cx="22" cy="14" r="2"/>
  <circle cx="4" cy="23" r="2"/>
  <circle cx="12" cy="23" r="2"/>
</svg>
