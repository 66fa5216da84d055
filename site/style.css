@import "stet/look";

@palette { color: #16707a; gray: warm }

:root {
  --font-size: 14px;
  --font-heading: "Iowan Old Style", "Palatino Linotype", Palatino, Georgia, "Liberation Serif", serif;
  --radius: 10px;

  --paper: light-dark(#f7f0e1, #141c1e);
  --panel: light-dark(#fffdf8, #1d282b);
  --rule: light-dark(#e4d9c1, #344447);
  --good: light-dark(#1b7443, #6fd39a);
  --bad: light-dark(#bb3324, #ff9385);
  --caution: light-dark(#9a5200, #f0b45c);

  --fish: #3182bd;
  --firewood: #a85a2a;
  --flour: #d4a021;
}

.paddler-afi { --paddler: #dc3d2c }
.paddler-sika { --paddler: #7d4bd1 }
.paddler-bayi { --paddler: #d97706 }
.paddler-dansi { --paddler: #d6338a }
.paddler-yabo { --paddler: #2458c9 }

html, body { background: var(--paper) }

/* The page is no wider than lets the map and the goals fit in the window's height. */
.page {
  max-width: clamp(1200px, (100dvh - 245px) * 1.515 + 436px, 1640px);
  margin-inline: auto;
  padding: 12px 20px 48px;
}

.desk { display: grid; grid-template-columns: minmax(0, 1fr); align-items: start; column-gap: 16px }
.stage { container-type: inline-size; overflow: hidden; border-radius: 14px }

/* The zoom buttons go over the palms, where they hide no house, and only while they can be used. */
.stage .zoomable-buttons { inset: 4px 4px auto auto; flex-direction: column }
.stage .zoomable-buttons [aria-disabled="true"]:not(:focus-visible) { display: none }

@media (min-width: 1000px) {
  .desk { grid-template-columns: minmax(0, 1fr) 380px; grid-template-rows: auto auto auto 1fr }
}

@media (max-width: 560px) {
  .page { padding-inline: 10px }
}

.heading { display: flex; flex-wrap: wrap; align-items: baseline; justify-content: space-between; gap: 0 12px }
h2 { margin: 0; font-family: var(--font-heading); font-size: 1.22rem }
.note { margin: 0; color: var(--muted-foreground) }
