<!doctype html>
<html lang="en">
<head>
  <meta charset="utf-8">
  <meta name="viewport" content="width=device-width, initial-scale=1">
  <title>Rehearsals for Belling the Cat</title>
  <meta name="description" content="Send wind-up mice through a kitchen to learn how the cat notices, chooses and chases, then risk one real mouse.">
  <link rel="icon" href="/icon.svg">
  %SCRIPTS%
  %STYLES%
</head>
<body></body>
</html>
