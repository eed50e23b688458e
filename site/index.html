<!doctype html>
<html lang="en">
<head>
  <meta charset="utf-8">
  <meta name="viewport" content="width=device-width, initial-scale=1">
  <meta name="description" content="Share out a database’s connections fairly, with room kept for a deployment.">
  <meta name="theme-color" content="#ffffff">
  <title>Waterline: sharing out database connections</title>
  %SCRIPTS%
  %STYLES%
</head>
<body></body>
</html>
