<!doctype html>
<html lang="en">
<head>
  <meta charset="utf-8">
  <meta name="viewport" content="width=device-width, initial-scale=1">
  <title>Itinerary That Survives Reshuffling</title>
  <meta name="description" content="A tour brochure editor that keeps “tomorrow” and “our last night in Bath” true when the days move.">
  %SCRIPTS%
  %STYLES%
</head>
<body></body>
</html>
