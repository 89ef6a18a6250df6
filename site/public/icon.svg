<svg xmlns="http://www.w3.org/2000/svg" viewBox="0 0 32 32" fill="none" stroke-width="7" stroke-linecap="round">
  <path d="M7 22q0-10 2-17" stroke="#f42a67"/>
  <path d="M16 22q0-7 2-12" stroke="#2aa7f4"/>
  <path d="M25 22q0-4 1-7" stroke="#f4c82a"/>
  <rect x="1" y="20" width="30" height="11" rx="5" fill="#ff7a3d"/>
</svg>
