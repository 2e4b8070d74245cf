<svg xmlns="http://www.w3.org/2000/svg" viewBox="0 0 32 32">
  <rect width="32" height="32" rx="7" fill="#25234a"/>
  <path d="M0 6l10 5h12l10-5" fill="none" stroke="#d9dcef" stroke-width="1.5"/>
  <rect x="6" y="11" width="20" height="13" rx="3" fill="#f6bd3f"/>
  <path d="M11 13v9m5-9v9m5-9v9" stroke="#8a4f1c" stroke-width="1.5"/>
</svg>
