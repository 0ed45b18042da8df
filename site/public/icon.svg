<svg xmlns="http://www.w3.org/2000/svg" viewBox="-16 -16 32 32" fill="none" stroke-width="3">
  <ellipse rx="7" ry="14" stroke="#2f7ff0"/>
  <ellipse rx="7" ry="14" stroke="#dd3350" transform="rotate(60)"/>
  <ellipse rx="7" ry="14" stroke="#f2b32c" transform="rotate(120)"/>
</svg>
