<!doctype html>
<html lang="en">
<head>
  <meta charset="utf-8">
  <meta name="viewport" content="width=device-width, initial-scale=1">
  <title>Nearly Home, Eyes Shut</title>
  <meta name="description" content="Lie in the back seat at night, and work out where the car is before it reaches your driveway.">
  <link rel="icon" href="moon.svg">
  %SCRIPTS%
  %STYLES%
</head>
<body></body>
</html>
