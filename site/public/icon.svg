<svg xmlns="http://www.w3.org/2000/svg" viewBox="0 0 32 32"><rect width="32" height="32" rx="8" fill="#2f5d50"/><g fill="#fff"><circle cx="8.5" cy="14" r="2.5"/><circle cx="13" cy="9" r="2.6"/><circle cx="19" cy="9" r="2.6"/><circle cx="23.5" cy="14" r="2.5"/><path d="M16 14.5c3 0 7 5 7 8 0 3.5-4.5 2-7 2s-7 1.5-7-2c0-3 4-8 7-8z"/></g></svg>
