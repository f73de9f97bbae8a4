.cut-mark { --mark: #14855a; fill: var(--mark) }
.cut-mark.wanders { --mark: #c4281c }

polyline, .goal {
  fill: none;
  stroke: var(--mark);
  stroke-width: 4;
  stroke-dasharray: 0 9;
  stroke-linecap: round;
  opacity: 0.8;
}
