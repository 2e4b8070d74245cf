<!doctype html>
<html lang="en">
<head>
  <meta charset="utf-8">
  <meta name="viewport" content="width=device-width, initial-scale=1">
  <title>Quietly Past the Hives</title>
  <meta name="description" content="Lead an elephant family to water, between farms fenced with beehives.">
  <meta name="theme-color" content="#171a33">
  <link rel="icon" href="/icon.svg">
  %SCRIPTS%
  %STYLES%
</head>
<body></body>
</html>
