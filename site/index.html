<!doctype html>
<html lang="en">
<head>
  <meta charset="utf-8">
  <meta name="viewport" content="width=device-width, initial-scale=1, minimum-scale=1, maximum-scale=1">
  <title>Bathtub Across the Bay</title>
  <meta name="description" content="Tug a looping kite to tow a bathtub across the bay, without spilling your bath.">
  <link rel="icon" href="/duck.svg">
  %SCRIPTS%
  %STYLES%
</head>
<body></body>
</html>
