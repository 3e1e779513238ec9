.sheet { margin-bottom: 16px }
.sheet > p { flex: 1 1 22rem }
