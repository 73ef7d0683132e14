<svg xmlns="http://www.w3.org/2000/svg" viewBox="0 0 32 32" fill="none" stroke-width="3">
  <circle cx="9" cy="10" r="6.5" stroke="#2b86dd"/>
  <circle cx="23" cy="10" r="6.5" stroke="#e07f14"/>
  <circle cx="16" cy="22.5" r="6.5" stroke="#a85ccb"/>
  <rect x="11.5" y="10" width="9" height="9" rx="2" fill="#fff" stroke="#1d2530" stroke-width="2"/>
</svg>
