<!doctype html>
<html lang="en">
<head>
  <meta charset="utf-8">
  <meta name="viewport" content="width=device-width, initial-scale=1">
  <meta name="description" content="Hold a ruler over the edge of a desk, twang it, and slide it in to hear the buzz swoop upward.">
  <link rel="icon" href="/icon.svg">
  <title>Twanging Things Off a Desk</title>
  %SCRIPTS%
  %STYLES%
</head>
<body></body>
</html>
