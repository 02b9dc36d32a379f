form { display: flex; flex-flow: row wrap; align-items: start; gap: .5rem }
.name { flex: 1 1 6rem }
input { width: 100% }
