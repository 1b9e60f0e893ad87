<!doctype html>
<html lang="en">
<head>
  <meta charset="utf-8">
  <meta name="viewport" content="width=device-width, initial-scale=1">
  <title>Recipes Within Kimchi Recipes</title>
  <link rel="icon" href="/jar.svg">
  %SCRIPTS%
  %STYLES%
</head>
<body></body>
</html>
