/* The height keeps the slider still while the pictures below it change size. */
.bigger { min-height: 85dvh; margin-top: 2rem; scroll-margin-top: 1rem }
h2 { margin: 0 0 0.5rem; font-size: 1.15rem }

.controls { display: flex; flex-wrap: wrap; align-items: center; gap: 0.5rem 1.25rem }
.row { --gap: 0.35rem }
label { display: flex; flex: 1 1 14rem; align-items: center; gap: 0.5rem; margin: 0 }
label span { flex: none; width: 4rem; font: 700 1rem var(--font-heading) }
input { flex: 1; min-width: 0 }

.extent { margin: 0.5rem 0 0.75rem; color: var(--muted-foreground) }
small { max-width: 11rem; margin-bottom: 0.2rem; font-size: 0.7rem; color: var(--muted-foreground); text-align: center }
