<svg xmlns="http://www.w3.org/2000/svg" viewBox="0 0 32 32"><rect width="32" height="32" rx="7" fill="#0d1b21"/><path d="M3 26 13 11l6 8 3-4 7 11z" fill="#5fd0a0"/><path d="m21 4-2 5m8-4-2 5M8 4 6 9" stroke="#8fd3f4" stroke-width="2" stroke-linecap="round"/></svg>
