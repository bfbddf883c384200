<!doctype html>
<html lang="en">
<head>
  <meta charset="utf-8">
  <meta name="viewport" content="width=device-width, initial-scale=1">
  <title>Timber in a Standing Tree</title>
  <meta name="description" content="Turn two sighting angles and a girth into a tree’s height and whole logs, and see what a degree of error costs.">
  <link rel="icon" href="/icon.svg">
  %SCRIPTS%
  %STYLES%
</head>
<body></body>
</html>
