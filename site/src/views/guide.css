@media screen {
  .guide { min-height: calc(297 * var(--mm)) }
}

header {
  display: grid;
  gap: calc(4 * var(--mm));
}

header b { white-space: nowrap }

/* A table's header is printed again on each page, so a loose one has its office, edition and code. */
section { display: table; table-layout: fixed; width: 100% }
.on-each-page { display: table-header-group; break-inside: avoid; break-after: avoid }

.office {
  display: flex;
  align-items: baseline;
  justify-content: space-between;
  gap: calc(4 * var(--mm));
  padding-block: calc(6 * var(--mm)) var(--mm);
  border-bottom: 2px solid var(--ink);
}

.office h3 { flex: 1; font-size: calc(4.2 * var(--mm)) }
.office span { flex: none; font-size: calc(2.8 * var(--mm)) }

.line {
  display: grid;
  grid-template-columns: calc(62 * var(--mm)) minmax(0, 1fr);
  align-items: center;
  gap: var(--mm) calc(3 * var(--mm));
  padding-block: calc(1.4 * var(--mm));
  border-bottom: 1px solid #aaa;
  overflow-wrap: anywhere;
  break-inside: avoid;
}

/* A sum can be longer than a page, and its name has to be where it starts. */
.line > :first-child { align-self: start; padding-top: var(--mm) }

h4 { font-size: calc(3.4 * var(--mm)) }

.sum {
  display: flex;
  flex-wrap: wrap;
  justify-content: end;
  row-gap: var(--mm);
}

.term { display: flex; align-items: end }

.sign {
  width: calc(6 * var(--mm));
  font-size: calc(4.4 * var(--mm));
  line-height: calc(7 * var(--mm));
  text-align: center;
}

.named { display: grid; text-align: center }

.figure { width: calc(13 * var(--mm)); height: calc(7 * var(--mm)) }

.answer .figure { width: calc(18 * var(--mm)); border-width: 2px }

.impossible {
  padding: calc(1.5 * var(--mm));
  border: 1px dashed var(--ink);
}

.note { grid-column: 1 / -1; font-style: italic }

table { table-layout: fixed; width: 100%; margin: 0; border-collapse: separate; border-spacing: 0; font-size: inherit }
col.ages { width: calc(26 * var(--mm)) }
thead { break-inside: avoid; break-after: avoid }
tr { break-inside: avoid; background: none }

th, td {
  height: auto;
  padding: var(--mm);
  border: solid var(--ink);
  border-width: 0 1px 1px 0;
  color: inherit;
  font-size: inherit;
  white-space: normal;
  overflow-wrap: anywhere;
}

/* A row's answers are level, for adding across. */
td { vertical-align: bottom }
th { vertical-align: top; font-weight: 700 }
th:first-child { border-left-width: 1px }
thead th + th { text-align: center }
th small { display: block; font-size: calc(2.8 * var(--mm)); font-weight: 400; color: inherit }

.title td { padding: calc(4 * var(--mm)) 0 var(--mm); border-right: 0 }
.notes { break-before: avoid }
.notes td { padding-inline: 0; border: 0 }

td .answer { justify-items: end; white-space: nowrap }
