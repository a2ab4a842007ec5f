<svg xmlns="http://www.w3.org/2000/svg" viewBox="0 0 520 260" width="520" height="260">
  <g fill="#194342">
    <path d="M20 260Q30 120 4 40Q52 130 44 260ZM48 260Q54 130 108 70Q70 160 70 260Z"/>
    <path d="M250 260Q252 170 220 110Q274 170 272 260ZM280 260Q276 100 322 8Q294 130 302 260Z"/>
    <path d="M306 260Q320 180 366 140Q332 200 328 260ZM474 260Q470 150 514 84Q488 170 496 260Z"/>
    <path d="M150 260l6-80h-46q6-54 56-54t56 54h-46l6 80ZM404 260l4-48h-28q4-32 34-32t34 32h-28l4 48Z"/>
  </g>
</svg>
