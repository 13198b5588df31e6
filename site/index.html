<!doctype html>
<html lang="en">
<head>
  <meta charset="utf-8">
  <meta name="viewport" content="width=device-width, initial-scale=1">
  <title>Roots to the Cenote</title>
  <meta name="description" content="Raise a fig tree from underground, and find a way through the limestone before the long drought.">
  %SCRIPTS%
  %STYLES%
</head>
<body></body>
</html>
