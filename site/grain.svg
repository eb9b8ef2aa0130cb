<svg xmlns="http://www.w3.org/2000/svg" width="300" height="300">
  <filter id="grain" x="0" y="0" width="1" height="1" color-interpolation-filters="sRGB">
    <feTurbulence type="fractalNoise" baseFrequency=".7" numOctaves="2" stitchTiles="stitch"/>
    <feColorMatrix values="0 0 0 0 .114  0 0 0 0 .153  0 0 0 0 .157  3.2 0 0 0 -1.6"/>
  </filter>
  <rect width="300" height="300" filter="url(#grain)"/>
</svg>
