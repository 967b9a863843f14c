<!doctype html>
<html lang="en">
<head>
  <meta charset="utf-8">
  <meta name="viewport" content="width=device-width, initial-scale=1">
  <title>A Warm Introduction</title>
  <meta name="description" content="Find a credible chain of alumni introductions, without wearing out the same helpful people.">
  %SCRIPTS%
  %STYLES%
</head>
<body></body>
</html>
