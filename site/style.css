@import "stet/look";

@palette { color: #1f6f66; gray: warm }

:root {
  --font-sans: ui-sans-serif, -apple-system, "Segoe UI", Roboto, Helvetica, Arial, sans-serif;
  --font-heading: "Iowan Old Style", Charter, Georgia, "Times New Roman", serif;
  --font-size: 15px;
  --radius: 8px;
}

/* Each label keeps its color wherever it appears. */
.reported { --label-ink: var(--muted-foreground); --label-tint: var(--secondary) }
.derived { --label-ink: light-dark(#1d4ea8, #a5c4ff); --label-tint: light-dark(#e2ecff, #1e3050) }
.estimated { --label-ink: light-dark(#7a2f9e, #dfb2f7); --label-tint: light-dark(#f4e6fc, #3b2449) }

/* So does each company. */
.series-0 { --series: var(--chart-1) }
.series-1 { --series: var(--chart-2) }
.series-2 { --series: var(--chart-3) }
.series-3 { --series: var(--chart-4) }
.series-4 { --series: var(--chart-5) }
.series-5 { --series: var(--chart-6) }
.series-6 { --series: var(--chart-7) }
.series-7 { --series: var(--chart-8) }
