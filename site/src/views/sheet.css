.sheet {
  display: flex;
  flex-direction: column;
  height: calc(297 * var(--mm));
}

.sheet > * { flex: none }

header {
  height: calc(29 * var(--mm));
  display: flex;
  flex-direction: column;
  justify-content: space-between;
}

footer {
  display: flex;
  align-items: baseline;
  justify-content: space-between;
  margin-top: auto;
  font-size: calc(2.8 * var(--mm));
}

footer b { font-size: calc(3.4 * var(--mm)) }

.block-heading {
  display: flex;
  align-items: end;
  justify-content: space-between;
  gap: calc(4 * var(--mm));
  height: calc(10 * var(--mm));
  padding-bottom: var(--mm);
}

.block-heading span { flex: none }
.block-heading h3 { font-size: calc(4.2 * var(--mm)) }
.block-heading h3.long { font-size: calc(3.4 * var(--mm)) }

/* Outlines take no room, so each strip is just as high as the layout says. */
.strip {
  display: flex;
  height: calc(var(--height) * var(--mm));
}

.strip > * {
  flex: none;
  outline: var(--rule) solid var(--ink);
  outline-offset: calc(var(--rule) / -2);
}

/* The room for a line of the name has to agree with rules/lettering.stet. */
h4 {
  display: flex;
  flex-direction: column;
  justify-content: center;
  width: calc(30 * var(--mm));
  padding: calc(1.5 * var(--mm));
  padding-right: calc(1.4 * var(--mm));
  font-size: calc(3.4 * var(--mm));
}

h4.long { padding-inline: var(--mm) calc(0.4 * var(--mm)); font-size: calc(2.5 * var(--mm)) }

/* The name's lines close up, so that as many of them fit as on a first strip. */
h4:has(small) span { line-height: 1.07 }
h4 small { font-size: calc(2.5 * var(--mm)); font-style: italic; font-weight: 400; line-height: 1 }

.box {
  width: calc(var(--columns) * 8 * var(--mm));
  transition: background-color 150ms;
}

@media screen {
  .box.lit { background: var(--marigold) }
}

.who {
  display: flex;
  flex-direction: column;
  justify-content: center;
  height: calc(8 * var(--mm));
  padding-inline: var(--mm);
  font-size: calc(2.7 * var(--mm));
  white-space: nowrap;
}

svg {
  display: block;
  width: 100%;
  overflow: visible;
  fill: none;
}

.grid {
  stroke: #9a9a9a;
  stroke-width: 0.18;
}

.marks {
  stroke: var(--pen);
  stroke-width: 0.4;
  stroke-linecap: round;
}

.foot {
  display: flex;
  align-items: center;
  justify-content: end;
  gap: calc(1.2 * var(--mm));
  height: calc(6 * var(--mm));
  padding-inline: var(--mm);
}

.count {
  width: calc(11 * var(--mm));
  height: calc(4.6 * var(--mm));
}

@media print {
  /* A millimetre short of the page, so that rounding never spills a blank one. */
  .sheet { height: 276mm }
  .sheet + .sheet { break-before: page }
}
