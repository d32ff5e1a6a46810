<!doctype html>
<html lang="en">
<head>
  <meta charset="utf-8">
  <meta name="viewport" content="width=device-width, initial-scale=1">
  <title>Your Side of the Fence</title>
  <meta name="description" content="A word game. Run a fence through lettered apples, let your neighbor pick a side, and spell with what remains.">
  <link rel="icon" href="/apple.svg">
  %SCRIPTS%
  %STYLES%
</head>
<body></body>
</html>
