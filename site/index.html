<!doctype html>
<html lang="en">
<head>
  <meta charset="utf-8">
  <meta name="viewport" content="width=device-width, initial-scale=1">
  <title>Where the Sand Goes</title>
  <meta name="description" content="Follow a swept sand mandala down a river drawn as a transit map, and find a faint copy of the whole at every stop.">
  %SCRIPTS%
  %STYLES%
</head>
<body></body>
</html>
