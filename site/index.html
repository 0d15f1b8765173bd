<!doctype html>
<html lang="en">
<head>
  <meta charset="utf-8">
  <meta name="viewport" content="width=device-width, initial-scale=1">
  <title>Wet Size Throwing Sheets</title>
  <meta name="description" content="Write down the pot you want out of the kiln, and see what to throw.">
  %SCRIPTS%
  %STYLES%
</head>
<body></body>
</html>
