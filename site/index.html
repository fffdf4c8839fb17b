<!doctype html>
<html lang="en">
<head>
  <meta charset="utf-8">
  <meta name="viewport" content="width=device-width, initial-scale=1">
  <title>Bananas by Bicycle</title>
  <meta name="description" content="A game about ripening bananas at a depot outside Kigali, where ripe bunches hurry their neighbors along.">
  <link rel="icon" href="/icon.svg">
  %SCRIPTS%
  %STYLES%
</head>
<body></body>
</html>
