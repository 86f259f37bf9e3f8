<svg xmlns="http://www.w3.org/2000/svg" viewBox="0 0 32 32">
  <path fill="#3f8b52" d="M16,0C34,8 30,22 16,32C2,22 -2,8 16,0Z"/>
  <path stroke="#fffaf0" stroke-width="2" stroke-linecap="round" d="M12,8l8,6m0,-6l-8,6M12,17l8,6m0,-6l-8,6"/>
</svg>
