@import "stet/look";

@palette { color: #3d4bb3; gray: cool }

:root {
  --radius: 10px;
  --font-heading: "Iowan Old Style", "Palatino Linotype", Palatino, Georgia, serif;
  --paper: #f6f3ec;
  --night: #151a38;
  --night-raised: #262d57;
  --night-line: #626ba3;
  --night-text: #f3f1fa;
  --night-muted: #aab0d6;
  --chosen: #8fd3ff;
  --proposed: #62e0a1;
  --news: #ffc65c;
}

@media (prefers-color-scheme: dark) {
  :root { --paper: #0c0d16 }
}

html, body { background: var(--paper) }

/* The longer a wait is, the deeper its color. */
.heat-0 { --heat: #fdf0bd; --on-heat: #2b1a05 }
.heat-1 { --heat: #fbd87f; --on-heat: #2b1a05 }
.heat-2 { --heat: #f9b25f; --on-heat: #2b1a05 }
.heat-3 { --heat: #f28452; --on-heat: #2b1005 }
.heat-4 { --heat: #d4435c; --on-heat: #fff }
.heat-5 { --heat: #a3307c; --on-heat: #fff }
.heat-6 { --heat: #672b91; --on-heat: #fff }

.panel {
  display: grid;
  grid-template-columns: minmax(0, 1fr);
  gap: 0.8rem;
  align-content: start;
  padding: 1rem 1.15rem;
  border: 1px solid var(--border);
  border-radius: 16px;
  background: var(--card);
}

.panel > header {
  display: flex;
  flex-wrap: wrap;
  gap: 0.4rem 1rem;
  align-items: center;
  justify-content: space-between;
}

.panel :is(h2, h3, p, ol, ul) { margin: 0; overflow-wrap: anywhere }
.panel h2 { font: 700 1.25rem var(--font-heading) }
.panel h3 { font: 600 0.875rem var(--font-sans) }
.panel :is(ol, ul) { padding: 0; list-style: none }
.panel li { margin: 0 }
