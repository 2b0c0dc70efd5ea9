<svg xmlns="http://www.w3.org/2000/svg" viewBox="0 0 32 32"><path fill="#eab94e" stroke="#35211a" stroke-width="2" stroke-linejoin="round" d="M6 27L2 9l8 6 6-11 6 11 8-6-4 18z"/></svg>
