<!doctype html>
<html lang="en">
<head>
  <meta charset="utf-8">
  <meta name="viewport" content="width=device-width, initial-scale=1">
  <title>Filings to Comparable Quarters</title>
  <meta name="description" content="Turns pasted company results into comparable quarters, and shows the arithmetic behind each figure.">
  %SCRIPTS%
  %STYLES%
</head>
<body></body>
</html>
