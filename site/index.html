<!doctype html>
<html lang="en">
<head>
  <meta charset="utf-8">
  <meta name="viewport" content="width=device-width, initial-scale=1">
  <title>Scorecard calibration</title>
  <meta name="description" content="Reweight a technical interview against later results, then test your scheme on sealed records.">
  %SCRIPTS%
  %STYLES%
</head>
<body></body>
</html>
