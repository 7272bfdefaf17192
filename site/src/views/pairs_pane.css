.records, .settling { display: grid; justify-items: start; gap: 0.5rem; padding-block: 0.35rem; text-align: start }
.record, .mark { display: grid; justify-items: start; overflow-wrap: anywhere }
.record .link { font-weight: 600; text-align: start; white-space: normal }
.why { white-space: pre-line }
.record small { font-weight: 400 }

/* Once the rows are cards, the table's header is just a bare box, so a labelled one takes its place. */
.tick-all { display: none }

@media screen and (max-width: 48rem) {
  .tick-all { display: flex; align-items: center; gap: 0.75rem; padding-inline: 0.625rem }
  .pairs :global(thead) { display: none }
}
