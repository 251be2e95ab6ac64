<svg xmlns="http://www.w3.org/2000/svg" viewBox="0 0 32 32"><path d="M16 18v13" stroke="#3f7d4e" stroke-width="3"/><path d="M6 3l6 5 4-6 4 6 6-5v9a10 10 0 0 1-20 0z" fill="#e0445a"/></svg>
