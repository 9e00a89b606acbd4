<style>
  /* Black on white, and narrow enough for both Letter and A4. */
  @page { margin: 12mm }
  * { box-sizing: border-box }
  body { width: 184mm; margin: 0 auto; font: 12pt/1.3 Verdana, "DejaVu Sans", sans-serif; overflow-wrap: break-word }
  header { display: flex; justify-content: space-between; gap: 4mm; font-size: 8pt }
  header span:last-child { white-space: nowrap }
  h1 { margin: 3mm 0; font-size: 16pt }
  table { width: 100%; border-collapse: collapse }
  tr { break-inside: avoid }
  th { font-size: 8pt; font-weight: normal; text-align: left }
  td { padding: 1.5mm 2mm 1.5mm 0; border-top: 1px solid #888 }
  small { display: block; font-size: 9pt }
  .warning { padding-left: 1.5mm; border-left: 1mm solid; font-weight: bold }
  .blank { margin: 7mm 0 2mm; border-bottom: 1px solid; font-size: 9pt }

  .card { display: inline-block; width: 91mm; min-height: 80mm; padding: 5mm; border: 1px dashed #666; vertical-align: top; break-inside: avoid }
  .card th:not(:last-child) { width: 14mm }
  .card .table { font-size: 22pt; font-weight: bold; line-height: 1 }

  .sheet + .sheet { break-before: page }
  .sheet h2 { margin: 5mm 0 1mm; font-size: 12pt }
  .sheet p { margin: 1mm 0 }
  .sheet .blank { margin-top: 7mm }
  .roster { break-inside: avoid; font-size: 10pt }
  .roster td { padding-block: 1mm }
  .roster th:first-child { width: 16mm }
  .roster th:last-child { width: 26mm }
  .notes { height: 48mm; border: 1px solid }
  @media screen { .sheet { margin: 10mm 0 20mm } }
</style>
