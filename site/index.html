<!doctype html>
<html lang="en">
<head>
  <meta charset="utf-8">
  <meta name="viewport" content="width=device-width, initial-scale=1">
  <title>Market With a Monkey</title>
  <meta name="description" content="Lay out a fruit market for the shoppers below, and try not to build a road for the monkey above.">
  <link rel="icon" href="/banana.svg">
  %SCRIPTS%
  %STYLES%
</head>
<body></body>
</html>
