@media (max-width: 900px) {
  .figures { flex-wrap: wrap; gap: 0.5rem 1rem }
}
