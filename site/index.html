<!doctype html>
<html lang="en">
<head>
  <meta charset="utf-8">
  <meta name="viewport" content="width=device-width, initial-scale=1">
  <title>Cutting In on Stars</title>
  <meta name="description" content="Throw a third star at an orbiting pair, and try to leave with the partner you wanted.">
  %SCRIPTS%
  %STYLES%
</head>
<body></body>
</html>
