<!doctype html>
<html lang="en">
<head>
  <meta charset="utf-8">
  <meta name="viewport" content="width=device-width, initial-scale=1">
  <title>Flaws Along the Bolt</title>
  %SCRIPTS%
  %STYLES%
</head>
<body></body>
</html>
