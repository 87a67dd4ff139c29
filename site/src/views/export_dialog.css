.export { width: min(40rem, 100vw - 2rem); max-width: none; }
form { max-width: none; }
textarea { field-sizing: fixed; width: 100%; height: 10rem; font: 0.8rem/1.5 ui-monospace, monospace; white-space: pre; overflow: auto; }
.drop { display: flex; flex-wrap: wrap; align-items: center; gap: 0.5rem 0.75rem; padding: 0.5rem; border: 1px dashed var(--input); border-radius: var(--radius); }
[role="status"]:empty { display: none; }
p { margin: 0; }
