<svg xmlns="http://www.w3.org/2000/svg" viewBox="0 0 32 32">
  <rect width="32" height="32" rx="7" fill="#1b6580"/>
  <circle cx="16" cy="16" r="13" fill="#74b05c" stroke="#f3e3b0"/>
  <circle cx="16" cy="16" r="8" fill="#2fa9b8" stroke="#f3e3b0"/>
  <circle cx="16" cy="16" r="3.5" fill="#ffd23f"/>
</svg>
