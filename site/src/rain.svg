<svg xmlns="http://www.w3.org/2000/svg" viewBox="0 0 160 160">
  <path d="M12 8v22M58 40v18M104 4v20M142 58v22M30 86v18M82 102v24M122 124v18M48 134v20" stroke="#0a4fc4" stroke-opacity="0.45" stroke-width="2" stroke-linecap="round"/>
</svg>
