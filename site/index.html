<!doctype html>
<html lang="en">
<head>
  <meta charset="utf-8">
  <meta name="viewport" content="width=device-width, initial-scale=1">
  <title>Unstirring the Herd</title>
  <meta name="description" content="Wind a day of reindeer sorting forward and back, and watch a gray whirl separate into five colors.">
  %SCRIPTS%
  %STYLES%
</head>
<body></body>
</html>
