form { display: grid; gap: 0.5rem; padding-top: 0.95rem; border-top: 1px solid var(--border) }
.buttons { display: flex; gap: 0.5rem }
.buttons > button { flex: 1 }
p { margin: 0; font-size: 0.85rem }

@media print {
  form { display: none }
}
