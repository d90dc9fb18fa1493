<svg xmlns="http://www.w3.org/2000/svg" viewBox="-11 -12 22 22">
  <g transform="rotate(40)">
    <path d="M-7-6 6.5 7M7-6-6.5 7M0-9.5V0" stroke="#8fbb45" stroke-width="4" stroke-linecap="round"/>
    <ellipse rx="6.5" ry="7.5" fill="#3f8f55" stroke="#26562f"/>
    <path d="M0-3.2 2.7-1.6v3.2L0 3.2-2.7 1.6v-3.2Z" fill="#c9e7a4"/>
  </g>
</svg>
