<!doctype html>
<html lang="en">
<head>
  <meta charset="utf-8">
  <meta name="viewport" content="width=device-width, initial-scale=1">
  <meta name="description" content="Walk through three linked hoops into sixteen versions of one garden.">
  <link rel="icon" href="/icon.svg">
  <title>Three Rings, Many Gardens</title>
  %SCRIPTS%
  %STYLES%
</head>
<body></body>
</html>
