<svg xmlns="http://www.w3.org/2000/svg" viewBox="0 0 32 32">
  <rect x="6" y="1" width="20" height="30" rx="5" fill="#232a38"/>
  <rect x="8" y="3" width="16" height="26" rx="3" fill="#15935a"/>
  <path d="m11.5 16.5 3 3 6-7" fill="none" stroke="white" stroke-width="2.5" stroke-linecap="round" stroke-linejoin="round"/>
</svg>
