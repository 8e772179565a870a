.finger { stroke: var(--outline); stroke-width: 2.5; stroke-linecap: round; stroke-linejoin: round }
.bone { fill: url(#brass) }
.knuckle { fill: url(#steel) }
.nail { fill: #fff4e4; stroke-width: 2 }
.crease { fill: none; stroke-width: 2; opacity: 0.55 }
