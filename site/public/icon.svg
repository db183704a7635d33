<svg xmlns="http://www.w3.org/2000/svg" viewBox="0 0 32 32"><rect width="32" height="32" rx="6" fill="#a8351f"/><circle cx="16" cy="11" r="5" fill="#ffd95e"/><path d="M5 27Q3 16 6 7q2 13 10 13T26 7q3 9 1 20Z" fill="#fff7e4"/></svg>
