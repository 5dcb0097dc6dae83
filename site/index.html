<!doctype html>
<html lang="en">
<head>
  <meta charset="utf-8">
  <meta name="viewport" content="width=device-width, initial-scale=1">
  <title>Violin Wood Shortlist</title>
  <meta name="description" content="Rank your spruce by the weight of the top that each billet would make.">
  <link rel="icon" href="/icon.svg" type="image/svg+xml">
  %SCRIPTS%
  %STYLES%
</head>
<body></body>
</html>
