.searches li { flex-wrap: wrap }
.searches li > div { flex: 1 1 12rem }
.searches li > :global(.box-row) { flex: none }
