.proposal { flex: 1 }
.guests { padding: 0; list-style: none; --gap: 0.4rem }
.guests li { display: flex; align-items: center; gap: 0.4rem; margin: 0; padding: 0.15rem; padding-inline-end: 0.8rem; border: 1px solid var(--border); border-radius: 2rem }
.next-step { margin-top: auto; padding-top: 0.5rem }
