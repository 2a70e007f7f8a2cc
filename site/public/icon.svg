<svg xmlns="http://www.w3.org/2000/svg" viewBox="0 0 32 32" fill="none" stroke-width="5" stroke-linecap="round">
  <path d="M3 9h26M11 9v8q0 6 6 6" stroke="#12877f"/>
  <path d="M19 23h10" stroke="#dd4a2f"/>
</svg>
