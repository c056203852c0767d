<svg xmlns="http://www.w3.org/2000/svg" viewBox="0 0 160 14"><path d="M0 6Q40-3 80 6T160 6V14H0Z"/></svg>
