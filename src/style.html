<style>
body { font: 14px/1.4 sans-serif; max-width: 50em; margin: 2em auto; padding: 0 1em; }
h2 { font-size: 1.15em; margin: 1.5em 0 0.3em; }
svg { display: block; width: 100%; max-height: 32em; }
table { border-collapse: collapse; font-variant-numeric: tabular-nums; }
th, td { border-bottom: 1px solid #bbb; padding: 0.2em 0.7em; text-align: right; }
.word { text-align: left; }
tr { break-inside: avoid; }
</style>
