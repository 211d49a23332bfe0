<style>
  @page { size: A4; margin: 14mm }
  @page plan { size: A4 landscape; margin: 0 }
  @page card { size: A4; margin: 0 }
  body { margin: 0 }
  pre { font-size: 9pt; white-space: pre-wrap }
  img { display: block; max-width: 100%; break-before: page }
  .plan { page: plan }
  .card { page: card }
  @media screen {
    body { background: #e6e1da }
    pre, img { margin: 8mm auto; background: white }
    pre { max-width: 186mm; padding: 12mm }
  }
</style>
