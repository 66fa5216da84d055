.masthead { display: flex; flex-wrap: wrap; align-items: center; gap: 8px 16px }
hgroup { margin-inline-end: auto }
h1 { margin: 0; font-size: 1.7rem; line-height: 1.15 }
p { margin: 0; color: var(--muted-foreground) }
.tools { display: flex; flex-wrap: wrap; align-items: center }

@media (max-width: 560px) {
  .segmented, .tools { flex: 1 1 100%; justify-content: space-between }
  .segmented button { flex: 1 1 auto; padding-inline: 2px; font-size: min(1em, 4vw) }
  .tools button { padding-inline: 8px }
}
