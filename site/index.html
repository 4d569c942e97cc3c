<!doctype html>
<html lang="en">
<head>
  <meta charset="utf-8">
  <meta name="viewport" content="width=device-width, initial-scale=1">
  <title>Lunch Tin Code Book</title>
  <link rel="icon" href="/tin.svg">
  %SCRIPTS%
  %STYLES%
</head>
<body></body>
</html>
