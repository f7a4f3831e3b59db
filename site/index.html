<!doctype html>
<html lang="en">
<head>
  <meta charset="utf-8">
  <meta name="viewport" content="width=device-width, initial-scale=1">
  <title>Grit Over Agate Country</title>
  <meta name="description" content="Fly as a speck of grit over a tumbling agate, and race three rivals to its buried eyes.">
  %SCRIPTS%
  %STYLES%
</head>
<body></body>
</html>
