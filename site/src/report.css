.searches li { flex-wrap: wrap }
.searches li > div { flex: 1 1 12rem }
.searches li > :global(.box-row) { flex: none; align-self: center }
.absent { margin: 0; font-size: .875em }

.dog-cards { display: grid; grid-template-columns: repeat(auto-fill, minmax(min(100%, 19rem), 1fr)); gap: 1rem }

/* The readings differ in length, and this keeps the charts of neighboring cards level. */
.dog-card { display: flex; flex-direction: column }
.dog-card > :global(*) { margin-block: 0 }
.dog-card > :global(.reading) { flex: 1 }
