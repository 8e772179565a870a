svg { display: block; width: 100%; height: auto; overflow: visible; pointer-events: none }
