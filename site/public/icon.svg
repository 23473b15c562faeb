<svg xmlns="http://www.w3.org/2000/svg" viewBox="0 0 32 32">
  <circle cx="16" cy="16" r="14" fill="#a8232f"/>
  <path d="M11.5 3v26M20.5 3v26" stroke="#b56a2c" stroke-width="6"/>
  <path d="M3 11.5h14.5m6 0H29M3 20.5h5.5m6 0H29" stroke="#f9d88c" stroke-width="6"/>
  <circle cx="16" cy="16" r="14" fill="none" stroke="#eab45c" stroke-width="4"/>
</svg>
