<svg xmlns="http://www.w3.org/2000/svg" viewBox="-16 -16 32 32"><circle r="16" fill="#7d5230"/><circle r="12" fill="#f2b131"/><path d="M-11.6-3a12 12 0 1 0 23.2 0z" fill="#c8511a"/><path d="M-11.3 4a12 12 0 0 0 22.6 0z" fill="#6b1932"/></svg>
