<svg xmlns="http://www.w3.org/2000/svg" viewBox="0 0 32 32"><rect width="32" height="32" rx="7" fill="#232050"/><path d="M17 5a11 11 0 1 1-11 16A11 11 0 0 0 17 5" fill="#f3c969"/></svg>
