<!doctype html>
<html lang="en">
<head>
  <meta charset="utf-8">
  <meta name="viewport" content="width=device-width, initial-scale=1">
  <title>Saw Patterns for Silver Offcuts</title>
  <meta name="description" content="Unroll collets, bezels, ring bands and cuffs, fit them onto a scrap of silver, and print a true-size sawing template.">
  <link rel="icon" href="/icon.svg">
  %SCRIPTS%
  %STYLES%
</head>
<body></body>
</html>
