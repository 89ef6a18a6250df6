<!doctype html>
<html lang="en">
<head>
  <meta charset="utf-8">
  <meta name="viewport" content="width=device-width, initial-scale=1">
  <title>The Jelly Castle Express</title>
  <meta name="description" content="A one-button game. Tap in time with a jelly tower to fling its passengers home.">
  <meta name="theme-color" content="#120a30">
  <link rel="icon" href="/icon.svg">
  %SCRIPTS%
  %STYLES%
</head>
<body></body>
</html>
