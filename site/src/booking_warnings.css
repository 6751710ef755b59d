.booked-twice { display: grid; gap: 0.3rem; margin: 0.2rem 0; list-style: none; font-size: 0.9rem; overflow-wrap: anywhere }
li { margin: 0 }
