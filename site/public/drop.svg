<svg xmlns="http://www.w3.org/2000/svg" viewBox="0 0 24 24"><path fill="#ffb92e" d="M12 1C10 6 4 10 4 15a8 8 0 0 0 16 0c0-5-6-9-8-14z"/></svg>
