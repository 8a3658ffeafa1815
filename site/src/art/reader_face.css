.reader-face {
  flex: none;
  width: var(--face-size, 3.6rem);
  fill: none;
  stroke: var(--pencil);
  stroke-width: 1.6;
  stroke-linecap: round;
  stroke-linejoin: round;
}

.paper { fill: #fffaf0 }
.solid { fill: var(--pencil); stroke: none }
.tear { fill: #9cc8f0; stroke-width: 1 }
.book { fill: #c9d6ea }
