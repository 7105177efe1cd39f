<svg xmlns="http://www.w3.org/2000/svg" viewBox="0 0 32 32">
  <rect x="1" y="3" width="30" height="26" rx="2" fill="#faf3e3"/>
  <rect x="3" y="5" width="26" height="20" fill="#4f7488"/>
  <path d="M4 25v-3a6 6 0 0 1 12 0v3z" fill="#b8433a"/>
  <path d="M16 25v-3a6 6 0 0 1 12 0v3z" fill="#d9b13f"/>
  <circle cx="10" cy="12" r="4" fill="#f2c5a0"/>
  <circle cx="22" cy="12" r="4" fill="#c38556"/>
</svg>
