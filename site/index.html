<!doctype html>
<html lang="en">
<head>
  <meta charset="utf-8">
  <meta name="viewport" content="width=device-width, initial-scale=1">
  <title>The Tortoise Finds the Pattern</title>
  <meta name="description" content="Draw a rough staircase, star or spiral, and a tortoise works out the recipe behind it and keeps on walking.">
  <link rel="icon" href="/icon.svg">
  %SCRIPTS%
  %STYLES%
</head>
<body></body>
</html>
