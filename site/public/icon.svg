<svg xmlns="http://www.w3.org/2000/svg" viewBox="0 0 32 32">
  <circle cx="16" cy="16" r="14.5" fill="#fffaf0" stroke="#3d5f9c" stroke-width="2"/>
  <ellipse cx="16" cy="16" rx="8.5" ry="7" fill="#cf7c73" stroke="#6b371c" stroke-width="3"/>
</svg>
