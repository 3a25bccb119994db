<!doctype html>
<html lang="en">
<head>
  <meta charset="utf-8">
  <meta name="viewport" content="width=device-width, initial-scale=1">
  <title>Before the Dust Arrives</title>
  <meta name="description" content="Memorize a desert before a sandstorm hides it, and see how your memory bent the map.">
  %SCRIPTS%
  %STYLES%
</head>
<body></body>
</html>
