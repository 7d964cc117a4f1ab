<!doctype html>
<html lang="en">
<head>
  <meta charset="utf-8">
  <meta name="viewport" content="width=device-width, initial-scale=1">
  <meta name="description" content="Keep a jellyfish that can grow young, and carry its line through hard seasons.">
  <link rel="icon" href="/icon.svg">
  <title>The Jellyfish Grows Young</title>
  %SCRIPTS%
  %STYLES%
</head>
<body></body>
</html>
