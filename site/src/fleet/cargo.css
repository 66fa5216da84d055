section { display: grid; gap: 6px }
.loads { display: flex; flex-wrap: wrap; align-items: center; gap: 4px 12px }
.loads label { display: flex; align-items: center; gap: 4px }
.load { min-width: 4em; margin-inline-start: auto; text-align: end }

.hold { display: grid; grid-template-columns: repeat(16, minmax(0, 1fr)); gap: 2px; margin: 0; padding: 0; list-style: none }

.hold li {
  position: relative;
  display: grid;
  place-items: center;
  height: 26px;
  margin: 0;
  border-radius: 4px;
  background: var(--paper);
  font-size: 13px;
  line-height: 1;
}

.hold b { position: absolute; right: 1px; bottom: 0; font-size: 10px }
