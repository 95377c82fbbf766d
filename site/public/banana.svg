<svg xmlns="http://www.w3.org/2000/svg" viewBox="-11 -11 22 22"><circle r="11" fill="#17343a"/><path d="M-8-3Q-1 2 6-6L8-5Q7 6-2 5Q-7 4-8-3z" fill="#ffd633"/></svg>
