<style>
  @page { size: A4; margin: 12mm }
  * { box-sizing: border-box; print-color-adjust: exact; -webkit-print-color-adjust: exact }
  body { margin: 0; color: #111; font-family: "Hiragino Sans", "Yu Gothic", "Noto Sans CJK JP", sans-serif }
  section { max-width: 186mm; margin: 0 auto }
  section + section { break-before: page }
  @media screen { section { margin: 12mm auto 24mm } }
  header { padding: 4mm 6mm; background: #17533b; color: #fff }
  header p, h1 { margin: 0 }
  small { display: block; font-size: 65%; font-weight: normal }
  table { border-collapse: collapse; margin-top: 4mm; font-variant-numeric: tabular-nums }
  tr, footer { break-inside: avoid }
  th { text-align: left }
  td { text-align: right; white-space: nowrap }
  .slip { display: inline-block; min-width: 1.7em; padding: 0 .2em; border: 2px solid #111; border-radius: 3px; font-weight: bold; text-align: center }

  .poster h1 { font-size: 40pt }
  .poster h1 small { font-size: 45% }
  .poster table { width: 100%; font-size: 16pt }
  .poster th, .poster td { padding: 1.2mm 4mm; border-bottom: 1px solid #bbb }
  .poster thead { font-size: 12pt }
  .poster thead th + th { text-align: right }
  .poster tbody th { border-left: 3mm solid #17533b }
  .poster tbody small { display: inline; margin-left: 3mm }
  .poster .km { color: #555; font-size: 11pt }
  .poster .adult { font-weight: bold }
  .poster .here { background: #ffe9a8; font-weight: bold }
  .poster .here th { border-left-color: #c62828 }
  .poster h2 { margin: 5mm 0 2mm; font-size: 12pt }
  .poster footer p { margin: 1mm 0 }
  .poster.long table, .poster.long .km { font-size: 10.5pt }
  .poster.long th, .poster.long td { padding: .2mm 4mm }
  .poster.long tbody small { font-size: 85% }

  .card h1 { font-size: 18pt }
  .card table { font-size: 9pt }
  .card th, .card td { padding: .8mm 1mm; border: 1px solid #888 }
  .card th { overflow-wrap: anywhere }
  .card th:first-child { width: 28mm }
  .card thead th + th { width: 15.5mm; text-align: center; vertical-align: top }
  .card tbody tr:nth-child(even) { background: #eef4f0 }
  .card td:empty { background: #ddd }
  .card small { font-size: 80% }
  .card b { font-size: 11pt }
  .card .shared { background: #111; color: #fff }
  .card footer { font-size: 9pt }
</style>
