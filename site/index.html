<!doctype html>
<html lang="en">
<head>
  <meta charset="utf-8">
  <meta name="viewport" content="width=device-width, initial-scale=1">
  <title>Gold on the Wind</title>
  <meta name="description" content="Toss gravel into a desert crosswind, and sort the gold from the fool’s gold in eight throws.">
  <link rel="icon" href="/nugget.svg">
  %SCRIPTS%
  %STYLES%
</head>
<body></body>
</html>
