<svg xmlns="http://www.w3.org/2000/svg" viewBox="0 0 32 32">
  <rect width="32" height="32" rx="6" fill="#22332f"/>
  <path d="M3 24V12l11-3-2 4 2 2q-6 2-6 9zM29 24V12L19 9l-1 3 2 4q4 2 4 8z" fill="#f7efdd"/>
</svg>
