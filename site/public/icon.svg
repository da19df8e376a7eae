<svg xmlns="http://www.w3.org/2000/svg" viewBox="0 0 32 32"><rect width="32" height="32" rx="7" fill="#0f2f45"/><path d="M4 10l6 4c3-4 7-5 10-5 4 0 7 3 9 7-2 4-5 7-9 7-3 0-7-1-10-5l-6 4 2-6z" fill="#8fd0e8"/><circle cx="23" cy="14.5" r="1.4" fill="#0f2f45"/></svg>
