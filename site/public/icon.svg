<svg xmlns="http://www.w3.org/2000/svg" viewBox="-200 -22 400 400">
  <rect x="-200" y="-22" width="400" height="400" rx="70" fill="#f0dcb2"/>
  <path id="side" fill="#9a3f17" d="M-2 0 C50 0 84 30 84 67 C84 95 68 108 78 124 C45 130 50 190 90 197 C76 225 104 245 104 283 C104 335 60 356 -2 356 Z"/>
  <use href="#side" transform="scale(-1 1)"/>
</svg>
