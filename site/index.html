<!doctype html>
<html lang="en">
<head>
  <meta charset="utf-8">
  <meta name="viewport" content="width=device-width, initial-scale=1">
  <title>Glider Pilot’s Logbook</title>
  <meta name="description" content="A flight log that works out when each club privilege will lapse, and the few flights that would keep them all.">
  <link rel="icon" href="/icon.svg">
  %SCRIPTS%
  %STYLES%
</head>
<body></body>
</html>
