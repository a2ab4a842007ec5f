<!doctype html>
<html lang="en">
<head>
  <meta charset="utf-8">
  <meta name="viewport" content="width=device-width, initial-scale=1">
  <title>The Centipede’s Drum Roll</title>
  <meta name="description" content="Hold back a centipede’s feet, hear which beats come late, and turn its stumble into an even roll.">
  %SCRIPTS%
  %STYLES%
</head>
<body></body>
</html>
