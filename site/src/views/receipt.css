.receipt { gap: 0.25rem; padding-block: 0.6rem; font-size: 0.85rem; overflow-wrap: anywhere }
.receipt > header { flex-wrap: nowrap; align-items: center }
p, li { margin: 0 }
ul { columns: 18rem; column-gap: 2rem; margin: 0; padding-left: 1.1rem }

@media print {
  .receipt { display: none }
}
