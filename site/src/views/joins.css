.row { --gap: 1.25rem }

.verdict { margin: 0; padding: 0.5rem 0.7rem; border-radius: var(--radius); color: #2f4d26; background: #e6ecd6 }
.verdict.cut { color: #8d0d4c; background: #fde3ec }
