<svg xmlns="http://www.w3.org/2000/svg" viewBox="0 0 32 32">
  <circle cx="16" cy="16" r="16" fill="#f6f1e6"/>
  <circle cx="16" cy="16" r="13" fill="#6fb7d6"/>
  <path d="M16 3a13 13 0 0 0 0 26c-9-11 9-15 0-26" fill="#17161a"/>
</svg>
