<!doctype html>
<html lang="en">
<head>
  <meta charset="utf-8">
  <meta name="viewport" content="width=device-width, initial-scale=1">
  <title>Conduit Bending Bench</title>
  <meta name="description" content="Mark and bend electrical conduit, then try it on a simulated wall.">
  %SCRIPTS%
  %STYLES%
</head>
<body></body>
</html>
