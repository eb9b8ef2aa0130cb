<!doctype html>
<html lang="en">
<head>
  <meta charset="utf-8">
  <meta name="viewport" content="width=device-width, initial-scale=1">
  <title>Whose Turn on the Egg</title>
  <meta name="description" content="An egg-shaped sequencer where hens pace rows of different lengths, and every clash lets out a little more dragon.">
  <meta name="theme-color" content="#1d2728">
  <link rel="icon" href="/egg.svg">
  %SCRIPTS%
  %STYLES%
</head>
<body></body>
</html>
