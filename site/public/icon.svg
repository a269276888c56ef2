<svg xmlns="http://www.w3.org/2000/svg" viewBox="0 0 32 32">
  <circle cx="16" cy="16" r="16" fill="#0c2a4d"/>
  <path d="M16 5c1.3 0 1.8 2 1.8 4v4l9.2 5.5v2.2l-9.2-2.7v5l2.7 2.2V27L16 26l-4.5 1v-1.8l2.7-2.2v-5L5 20.7v-2.2l9.2-5.5V9c0-2 .5-4 1.8-4z" fill="#ffc24b"/>
</svg>
