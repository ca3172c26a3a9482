.ticket { --column-width: 14rem; border: 2px dashed var(--border); print-color-adjust: exact }
h2 { font: 600 1.5rem var(--font-heading) }
strong { font: 700 3rem/1 var(--font-heading); font-variant-numeric: lining-nums }
.blanks { display: grid; grid-template-columns: 1fr 1fr; gap: 3rem 1.5rem; margin-top: 2.5rem }
.blanks small { padding-top: .25rem; border-top: 1px solid var(--foreground) }
