<!doctype html>
<html lang="en">
<head>
  <meta charset="utf-8">
  <meta name="viewport" content="width=device-width, initial-scale=1">
  <title>Pull the Peg</title>
  <meta name="description" content="A geometric puzzle. Pull pegs from stretched rubber bands, and let them snap beads into cups.">
  <link rel="icon" href="/icon.svg">
  %SCRIPTS%
  %STYLES%
</head>
<body></body>
</html>
