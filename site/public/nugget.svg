<svg xmlns="http://www.w3.org/2000/svg" viewBox="0 0 32 32"><path d="M3 18 8 7l12-3 9 9-2 12-14 3z" fill="#ffc933" stroke="#8a5200" stroke-width="2" stroke-linejoin="round"/><path d="m9 15 3-5 6-1" fill="none" stroke="#fffbe6" stroke-width="2" stroke-linecap="round"/></svg>
