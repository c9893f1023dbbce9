<!doctype html>
<html lang="en">
<head>
  <meta charset="utf-8">
  <meta name="viewport" content="width=device-width, initial-scale=1">
  <title>Bridge Beam Check Sheet</title>
  <meta name="description" content="A second opinion on a continuous beam: shear, bending and sag, with the worst positions of a moving vehicle.">
  <link rel="icon" href="/icon.svg">
  %SCRIPTS%
  %STYLES%
</head>
<body></body>
</html>
