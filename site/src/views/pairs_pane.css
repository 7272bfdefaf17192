.records, .settling { display: grid; justify-items: start; gap: 0.5rem; padding-block: 0.35rem; text-align: start }
.record, .mark { display: grid; justify-items: start; overflow-wrap: anywhere }
.record .link { font-weight: 600; text-align: start; white-space: normal }
.why { white-space: pre-line }
.record small { font-weight: 400 }
