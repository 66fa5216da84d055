.help { width: 52rem; max-width: calc(100vw - 24px) }
h2 { margin-bottom: 1rem; font-size: 1.4rem; outline: none }
h3 { margin: 0 0 4px; font-size: 1.05rem }
.topics { display: grid; grid-template-columns: repeat(auto-fit, minmax(min(19rem, 100%), 1fr)); gap: 16px 28px }
ul { margin: 0; padding-inline-start: 1.1em }
li { margin-block: 4px }
