.house { display: block; width: 7.2rem; height: 6rem; margin-inline: auto }
.paint-0 { --wall: #e0a53c }
.paint-1 { --wall: #c4694e }
.paint-2 { --wall: #7fa9b8 }
.paint-3 { --wall: #dcb98a }
.paint-4 { --wall: #d99c9a }
.wall { fill: var(--wall) }
.roof { fill: light-dark(#4b5763, #7d8b99) }
.door { fill: light-dark(#2d4a48, #35585a) }
.glass { fill: light-dark(#fff8e4, #ffdf8e) }
.trim { fill: #fff8e4 }
.bars { stroke: var(--wall); stroke-width: 1 }
.hedge { fill: #6f9c6b }
