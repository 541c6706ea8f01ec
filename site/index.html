<!doctype html>
<html lang="en">
<head>
  <meta charset="utf-8">
  <meta name="viewport" content="width=device-width, initial-scale=1">
  <title>A Magnet in Invisible Syrup</title>
  <meta name="description" content="Swing a magnet past copper that it can’t stick to, watch the eddy currents catch it, and saw slots to set it free.">
  %SCRIPTS%
  %STYLES%
</head>
<body></body>
</html>
