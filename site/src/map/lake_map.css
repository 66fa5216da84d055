.lake {
  --shallow-water: #7cc7bd;
  --deep-water: #3b969e;
  --grass: #8db866;

  display: block;
  width: 100%;
  user-select: none;
}

.season-hyacinth { --shallow-water: #86c4a8; --deep-water: #468f83; --grass: #74ad5c }
.season-harmattan { --shallow-water: #b2c4b0; --deep-water: #749a98; --grass: #c4b877 }
