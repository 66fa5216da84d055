.lake {
  --shallow-water: #7cc7bd;
  --deep-water: #3b969e;
  --grass: #8db866;

  display: block;
  width: 100%;
  user-select: none;
}

.season-hyacinth { --shallow-water: #86c4a8; --deep-water: #468f83; --grass: #74ad5c }
.season-harmattan { --shallow-water: #b2c4b0; --deep-water: #749a98; --grass: #c4b877 }

.house { cursor: pointer; outline: none }
.outline { fill: #fff; fill-opacity: 0; transition: fill-opacity 0.15s }
.house:hover .outline { fill-opacity: 0.2 }
.house:focus-visible .outline { stroke: #102a2e; stroke-width: 3 }
