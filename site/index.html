<!doctype html>
<html lang="en">
<head>
  <meta charset="utf-8">
  <meta name="viewport" content="width=device-width, initial-scale=1">
  <title>From Timeline to Loops</title>
  <meta name="description" content="Arrange a dance on a timeline, and watch it fold into loops and routines.">
  %SCRIPTS%
  %STYLES%
</head>
<body></body>
</html>
