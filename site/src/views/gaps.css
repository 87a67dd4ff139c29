.parts { display: grid; grid-template-columns: 22rem minmax(0, 1fr); gap: 1.5rem 2.5rem; align-items: start; }
.stack { --gap: 0.6rem; }
.neighbor { display: grid; grid-template-columns: minmax(0, 1fr) 9rem; align-items: center; font-weight: normal; overflow-wrap: anywhere; }
.neighbor > span, .neighbor > select { grid-column: auto; margin: 0; }

@media (max-width: 60rem) {
  .parts { grid-template-columns: minmax(0, 1fr); }
}
