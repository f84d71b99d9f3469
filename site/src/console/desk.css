main { display: grid; grid-template-columns: 320px minmax(0, 1fr) 330px; min-height: 0 }
.side { padding: 0 12px 12px; overflow-y: auto; background: var(--panel) }
.middle { display: grid; grid-template: auto minmax(0, 1fr) / minmax(0, 1fr); min-height: 0; border-inline: 1px solid var(--line) }
.middle :global(.village) { cursor: pointer }

@media (max-width: 1300px) {
  main { grid-template-columns: 296px minmax(0, 1fr) 296px }
}

/* On a smaller screen the whole page scrolls, with the map first. */
@media (max-width: 1040px) {
  main { grid-template-columns: repeat(2, minmax(0, 1fr)) }
  .side { overflow: visible }

  .middle {
    grid-column: 1 / -1;
    order: -1;
    height: calc(min(67vw, 520px) + 381px);
    border: 0;
    border-bottom: 1px solid var(--line);
  }
}

@media (max-width: 660px) {
  main { grid-template-columns: minmax(0, 1fr) }
}
