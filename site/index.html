<!doctype html>
<html lang="en">
<head>
  <meta charset="utf-8">
  <meta name="viewport" content="width=device-width, initial-scale=1">
  <title>Elephants Across the Cotton</title>
  <meta name="description" content="Draw once, see a block-printed cloth repeat it, and get a printing block for each color.">
  %SCRIPTS%
  %STYLES%
</head>
<body></body>
</html>
