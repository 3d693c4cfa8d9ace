<svg xmlns="http://www.w3.org/2000/svg" viewBox="-14 -13 28 28" fill="#ffcf3f" stroke="#7a5200" stroke-width="2" stroke-linejoin="round"><circle cy="9" r="3.5"/><path d="M -11 8 q 4 -4 4 -11 a 7 7 0 0 1 14 0 q 0 7 4 11 z"/></svg>
