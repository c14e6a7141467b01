<!doctype html>
<html lang="en">
<head>
  <meta charset="utf-8">
  <meta name="viewport" content="width=device-width, initial-scale=1">
  <title>Load Emails to Stops</title>
  <meta name="description" content="Turns shippers' freight emails into ordered pickups and deliveries.">
  %SCRIPTS%
  %STYLES%
</head>
<body></body>
</html>
