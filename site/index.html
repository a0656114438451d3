<!doctype html>
<html lang="en">
<head>
  <meta charset="utf-8">
  <meta name="viewport" content="width=device-width, initial-scale=1">
  <title>The Castle Names Itself</title>
  <meta name="description" content="Place plain stone blocks, and watch them turn into gatehouses, keeps, cloisters and courtyards.">
  %SCRIPTS%
  %STYLES%
</head>
<body></body>
</html>
