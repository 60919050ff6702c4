<!doctype html>
<html lang="en">
<head>
  <meta charset="utf-8">
  <meta name="viewport" content="width=device-width, initial-scale=1">
  <link rel="icon" href="/icon.svg">
  <title>Supra: short citations traced and indexed</title>
  <meta name="description" content="Traces id. and supra to their sources, repairs them as you move passages, and builds a table of authorities.">
  %SCRIPTS%
  %STYLES%
</head>
<body></body>
</html>
