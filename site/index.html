<!doctype html>
<html lang="en">
<head>
  <meta charset="utf-8">
  <meta name="viewport" content="width=device-width, initial-scale=1">
  <title>Spending Under the Ice</title>
  <meta name="description" content="Freeze your purchases as bubbles in a lake, and see which charges keep coming back.">
  %SCRIPTS%
  %STYLES%
</head>
<body></body>
</html>
