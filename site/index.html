<!doctype html>
<html lang="en">
<head>
  <meta charset="utf-8">
  <meta name="viewport" content="width=device-width, initial-scale=1">
  <title>Village Tally Sheet Builder</title>
  <meta name="description" content="Works backward from the monthly totals that offices want to a paper tally sheet on which each activity takes one mark.">
  <link rel="icon" href="icon.svg" type="image/svg+xml">
  %SCRIPTS%
  %STYLES%
</head>
<body></body>
</html>
