.sending { display: flex; flex-wrap: wrap; gap: 0.75rem }
h2, p { width: 100% }
button { flex: 1 0 auto }
