// A little drawing of a household's home. The first household has none to sell, so it gets a van.
pub view House(position: Size) {
  <svg class="house paint-{position % 5}" viewBox="0 0 120 100" aria-hidden="true">
    match position {
      0 => <Van/>
      _ if position % 4 == 1 => <Flats/>
      _ if position % 4 == 2 => <Terrace/>
      _ if position % 4 == 3 => <Villa/>
      else => <Cottage/>
    }
  </svg>
}

view Van() {
  <rect class="wall" x="16" y="50" width="60" height="40" rx="3"/>
  <path class="roof" d="M78 62h15l11 14v14H78z"/>
  <path class="glass" d="M82 66h9l8 10H82z"/>
  <path class="trim" d="M36 70l10-9 10 9v10H36z"/>
  for x in [32, 88] {
    <circle class="door" cx={x} cy="92" r="8"/>
    <circle class="trim" cx={x} cy="92" r="3"/>
  }
}

view Flats() {
  <rect class="wall" x="28" y="16" width="64" height="84"/>
  <rect class="roof" x="24" y="10" width="72" height="7" rx="1"/>
  for x in [35, 54, 73] {
    <Pane x={x} y={26}/>
    <Pane x={x} y={49}/>
  }
  <Pane x={35} y={74}/>
  <Pane x={73} y={74}/>
  <Door x={53}/>
}

view Terrace() {
  <rect class="door" x="74" y="12" width="9" height="22"/>
  <path class="wall" d="M30 42l30-26 30 26v58H30z"/>
  <path class="roof" d="M22 43L60 9l38 34-5 5-33-29-33 29z"/>
  <Pane x={40} y={47}/>
  <Pane x={68} y={47}/>
  <Pane x={68} y={75}/>
  <Door x={39}/>
}

view Villa() {
  <rect class="door" x="34" y="12" width="9" height="16"/>
  <rect class="wall" x="18" y="42" width="84" height="58"/>
  <path class="roof" d="M12 44l20-24h56l20 24z"/>
  for x in [27, 54, 81] { <Pane x={x} y={51}/> }
  <Pane x={27} y={76}/>
  <Pane x={81} y={76}/>
  <Door x={53}/>
}

view Cottage() {
  <rect class="door" x="76" y="24" width="10" height="18"/>
  <rect class="wall" x="12" y="64" width="88" height="36"/>
  <path class="roof" d="M6 67l16-32h68l16 32z"/>
  <Pane x={50} y={44}/>
  <Pane x={24} y={75}/>
  <Pane x={76} y={75}/>
  <Door x={49}/>
  <circle class="hedge" cx="106" cy="91" r="10"/>
}

view Pane(x: Int, y: Int) {
  <rect class="glass" x={x} y={y} width="12" height="14" rx="1"/>
  <path class="bars" d="M{x + 6} {y}v14M{x} {y + 7}h12"/>
}

view Door(x: Int) {
  <path class="door" d="M{x} 100V81a7 7 0 0 1 14 0v19z"/>
}
