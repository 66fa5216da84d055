@import "stet/look";

@palette { color: #16707a; gray: warm }

:root {
  --font-size: 14px;
  --font-heading: "Iowan Old Style", "Palatino Linotype", Palatino, Georgia, "Liberation Serif", serif;
  --radius: 10px;

  --paper: light-dark(#f7f0e1, #141c1e);
  --panel: light-dark(#fffdf8, #1d282b);
  --rule: light-dark(#e4d9c1, #344447);
  --good: light-dark(#1b7443, #6fd39a);
  --bad: light-dark(#bb3324, #ff9385);
  --caution: light-dark(#9a5200, #f0b45c);

  --fish: #3182bd;
  --firewood: #a85a2a;
  --flour: #d4a021;
}

.paddler-afi { --paddler: #dc3d2c }
.paddler-sika { --paddler: #7d4bd1 }
.paddler-bayi { --paddler: #d97706 }
.paddler-dansi { --paddler: #d6338a }
.paddler-yabo { --paddler: #2458c9 }

html, body { background: var(--paper) }

.page { max-width: 1480px; margin-inline: auto; padding: 12px 20px 48px }

.desk { display: grid; grid-template-columns: minmax(0, 1fr) 380px; gap: 0 16px; align-items: start }
.stage { overflow: hidden; border-radius: 14px }

.heading { display: flex; flex-wrap: wrap; align-items: baseline; justify-content: space-between; gap: 0 12px }
h2 { margin: 0; font-family: var(--font-heading); font-size: 1.22rem }
.note { margin: 0; color: var(--muted-foreground) }
