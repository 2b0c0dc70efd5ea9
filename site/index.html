<!doctype html>
<html lang="en">
<head>
  <meta charset="utf-8">
  <meta name="viewport" content="width=device-width, initial-scale=1">
  <title>With the Queen’s Compliments</title>
  <meta name="description" content="A game of awkward presents. Display each one, and send back something worse.">
  <link rel="icon" href="/crown.svg">
  %SCRIPTS%
  %STYLES%
</head>
<body></body>
</html>
