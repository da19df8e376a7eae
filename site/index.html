<!doctype html>
<!-- The grid reads a date by this language, and plain "en" would put the month first. -->
<html lang="en-GB">
<head>
  <meta charset="utf-8">
  <meta name="viewport" content="width=device-width, initial-scale=1">
  <title>Landing Grid</title>
  <meta name="description" content="Converts landed fish to quota used, and finds which incidental catch will end the season early.">
  <link rel="icon" href="/icon.svg">
  %SCRIPTS%
  %STYLES%
</head>
<body></body>
</html>
