form { display: grid; gap: 0.6rem; margin: 0; }
h3 { margin-top: 0.5rem; font-size: 1.1rem; }
.fields { display: grid; grid-template-columns: repeat(2, minmax(0, 1fr)); gap: 0.6rem 0.75rem; }
label { margin: 0; }
