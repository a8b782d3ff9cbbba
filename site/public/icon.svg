<svg xmlns="http://www.w3.org/2000/svg" viewBox="0 0 32 32">
  <rect width="32" height="32" rx="7" fill="#b3db82"/>
  <path d="M11 29l5-9 5 9z" fill="#a9713f"/>
  <circle cx="9.5" cy="10" r="6" fill="#f6c445" stroke="#3b2a22" stroke-width="1.5"/>
  <circle cx="26" cy="18" r="3.5" fill="#c9352b"/>
  <path d="M3 16l26 8" stroke="#3b2a22" stroke-width="2.5" stroke-linecap="round"/>
</svg>
