.alert { display: flex; flex-wrap: wrap; gap: 0.5rem 1rem; align-items: center }
.alert p { flex: 1 1 18rem }
