<svg xmlns="http://www.w3.org/2000/svg" viewBox="0 0 32 32"><rect width="32" height="32" rx="7" fill="#176b5c"/><path d="M9.5 9v14M14 9v14M18.5 9v14M23 9v14M6 21L26 11" stroke="#ffe29a" stroke-width="2" stroke-linecap="round"/></svg>
