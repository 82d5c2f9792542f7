<!doctype html>
<html lang="en">
<head>
  <meta charset="utf-8">
  <meta name="viewport" content="width=device-width, initial-scale=1">
  <title>Turning the Dragon Egg</title>
  <meta name="description" content="Roll an egg between volcanic vents, and hatch the dragon that your handling made.">
  <link rel="icon" href="/egg.svg">
  %SCRIPTS%
  %STYLES%
</head>
<body></body>
</html>
