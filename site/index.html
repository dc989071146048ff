<!doctype html>
<html lang="en">
<head>
  <meta charset="utf-8">
  <meta name="viewport" content="width=device-width, initial-scale=1">
  <meta name="description" content="A word puzzle. Every skeleton in the museum spells a real word, but their heads, middles and tails are mixed up.">
  <title>The Wrong Head</title>
  <meta name="theme-color" content="#0c1e1b">
  <link rel="icon" href="icon.svg">
  %SCRIPTS%
  %STYLES%
</head>
<body></body>
</html>
