.dog header { flex-wrap: nowrap }
.dog header > button { flex: none }

.history li { flex-wrap: wrap }
.history li > div { flex: 1 1 16rem }
