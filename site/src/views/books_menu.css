.books { display: grid; grid-template-columns: minmax(0, 1fr); gap: 0.25rem; margin-top: auto }
label { color: #a9c0ba; font-size: 0.78rem; font-weight: 600 }
.keeping { margin: 0.4rem 0.25rem 0; color: #a9c0ba; font-size: 0.72rem; overflow-wrap: anywhere }
button { background: #ffffff14 }
button:hover:enabled { background: #ffffff26 }
