@import "stet/look";

@palette { color: #c2670a; gray: warm; buttons: ink }

:root {
  --font-heading: "Iowan Old Style", Charter, Georgia, serif;
  --sun: #f2a516;
  --estimate: light-dark(#8a5a00, #ffd166);
  --estimate-fill: light-dark(#ffe08a, #6b5213);
  --hole: light-dark(#dedbd6, #45413c);
  --roof-0: light-dark(#1d6fa5, #6db8ec);
  --roof-1: light-dark(#0f7a63, #5fd0b3);
  --roof-2: light-dark(#7a4fb5, #bb9cf0);
  --roof-3: light-dark(#b03a73, #f08fbd);
  --roof-4: light-dark(#56751a, #afd166);
  --roof-5: light-dark(#4f5d75, #a9b8d4);
}

.roof-0 { --roof: var(--roof-0); }
.roof-1 { --roof: var(--roof-1); }
.roof-2 { --roof: var(--roof-2); }
.roof-3 { --roof: var(--roof-3); }
.roof-4 { --roof: var(--roof-4); }
.roof-5 { --roof: var(--roof-5); }

body {
  background: radial-gradient(60rem 24rem at 85% -6rem, color-mix(in oklab, var(--sun) 26%, transparent), transparent) no-repeat, var(--background);
}

h1 { font-size: clamp(1.6rem, 4vw, 2.2rem); }
h2 { font-size: 1.3rem; }

.roofs { display: grid; grid-template-columns: repeat(auto-fill, minmax(16rem, 1fr)); gap: 1rem; }
main .alert { max-width: none; }
.example { max-width: none; color: var(--muted-foreground); }
.badge.estimate { background: var(--estimate-fill); color: var(--foreground); }
.results { margin-top: 0.75rem; }
.results tr:has(.whole) { --row-background: color-mix(in oklab, var(--sun) 10%, var(--card)); font-weight: 600; }
