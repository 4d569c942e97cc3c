<svg xmlns="http://www.w3.org/2000/svg" viewBox="0 0 32 32">
  <path d="M7 14V10a9 8 0 0 1 18 0v4" fill="none" stroke="#7b838b" stroke-width="2"/>
  <rect x="6" y="12" width="20" height="18" rx="3" fill="#c3c9cf" stroke="#5f676f" stroke-width="1.4"/>
  <path d="M6 23h20" stroke="#5f676f" stroke-width="1.2"/>
  <rect x="4.5" y="10.5" width="23" height="6" rx="2.5" fill="#b8321a"/>
</svg>
