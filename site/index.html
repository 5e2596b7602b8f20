<!doctype html>
<html lang="en">
<head>
  <meta charset="utf-8">
  <meta name="viewport" content="width=device-width, initial-scale=1">
  <title>Closing a Cave Loop</title>
  <meta name="description" content="Measures how badly a cave survey loop fails to close, and finds the copying mistake that would explain it.">
  <link rel="icon" href="/icon.svg">
  %SCRIPTS%
  %STYLES%
</head>
<body></body>
</html>
