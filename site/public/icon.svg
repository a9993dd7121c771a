<svg xmlns="http://www.w3.org/2000/svg" viewBox="0 0 32 32">
  <rect width="32" height="32" rx="7" fill="#b5302a"/>
  <path d="M3 17H16C10 5 3 12 16 17C29 12 22 5 16 17H29M16 17L11 26M16 17L21 26" fill="none" stroke="#fff" stroke-width="1.7" stroke-linecap="round"/>
</svg>
