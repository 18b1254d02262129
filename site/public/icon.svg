<svg xmlns="http://www.w3.org/2000/svg" viewBox="0 0 32 32">
  <path d="M4 4h24M8 12v17M16 12v12M24 12v7" stroke="#c46f3c" stroke-width="5" stroke-linecap="round"/>
</svg>
