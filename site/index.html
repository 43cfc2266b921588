<!doctype html>
<html lang="en">
<head>
  <meta charset="utf-8">
  <meta name="viewport" content="width=device-width, initial-scale=1">
  <title>The Dish Rack Almanac</title>
  <meta name="description" content="Scrub through an evening of drying dishes, and find the moments when their drips fall into rhythm.">
  %SCRIPTS%
  %STYLES%
</head>
<body></body>
</html>
