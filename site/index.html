<!doctype html>
<html lang="en">
<head>
  <meta charset="utf-8">
  <meta name="viewport" content="width=device-width, initial-scale=1">
  <title>Whose Windows Are Those</title>
  <meta name="description" content="A logic puzzle: find the apartments in a tower by watching which windows light up together.">
  <meta name="theme-color" content="#0b0d1f">
  <link rel="icon" href="icon.svg">
  %SCRIPTS%
  %STYLES%
</head>
<body></body>
</html>
