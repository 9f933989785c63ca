<!doctype html>
<html lang="en">
<head>
  <meta charset="utf-8">
  <meta name="viewport" content="width=device-width, initial-scale=1">
  <meta name="description" content="A word game. Teach two gibbons beginnings and endings that all fit, and hear them sing.">
  <link rel="icon" href="/icon.svg">
  <title>Gibbon Duet at Sunrise</title>
  %SCRIPTS%
  %STYLES%
</head>
<body></body>
</html>
