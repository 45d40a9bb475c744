<!doctype html>
<html lang="en">
<head>
  <meta charset="utf-8">
  <meta name="viewport" content="width=device-width, initial-scale=1">
  <title>News Across Time Zones</title>
  <meta name="description" content="Draw who briefs whom, and see how long news takes to reach a scattered team.">
  %SCRIPTS%
  %STYLES%
</head>
<body></body>
</html>
