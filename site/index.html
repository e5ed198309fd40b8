<!doctype html>
<html lang="en">
<head>
  <meta charset="utf-8">
  <meta name="viewport" content="width=device-width, initial-scale=1">
  <title>Bagpipes Never Rest</title>
  <meta name="description" content="Keep a bag full and play a pipe that cannot fall silent.">
  %SCRIPTS%
  %STYLES%
</head>
<body></body>
</html>
