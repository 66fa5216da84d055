.pair { display: grid; grid-template-columns: minmax(0, 1fr); gap: 4px }
.in-words { display: none; font-weight: 400; white-space: normal }
.in-words p { margin: 0 }

/* At this width the table would give each cell a line of its own. */
@media (max-width: 48rem) {
  .in-words { display: block }
  .seller, .pair :global(tbody tr > :not(:first-child)) { display: none }
}
