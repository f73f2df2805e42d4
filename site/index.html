<!doctype html>
<html lang="en">
<head>
  <meta charset="utf-8">
  <meta name="viewport" content="width=device-width, initial-scale=1">
  <title>The Race That Named Years</title>
  <meta name="description" content="Run an animal race across a river, and read the zodiac that it makes for your friends.">
  <meta name="theme-color" content="#111631">
  <link rel="icon" href="moon.svg">
  %SCRIPTS%
  %STYLES%
</head>
<body></body>
</html>
