<svg xmlns="http://www.w3.org/2000/svg" viewBox="0 0 32 32" fill="none" stroke-width="3" stroke-linecap="round">
  <rect width="32" height="32" rx="7" fill="#27483b"/>
  <path d="M0 18h14v7H0z" fill="#d9a662"/>
  <path d="M3 16.5h9q9 0 16 -9" stroke="#6fd3ff"/>
  <path d="M15 16.5q7 0 13 7" stroke="#ff9466"/>
</svg>
