<!doctype html>
<html lang="en">
<head>
  <meta charset="utf-8">
  <meta name="viewport" content="width=device-width, initial-scale=1">
  <title>Ostrich and Jockey Finish Separately</title>
  <meta name="description" content="Release a windup ostrich whose rider flies off at the first bump, and arrange for them to meet again before the finish.">
  <link rel="icon" href="/favicon.svg">
  %SCRIPTS%
  %STYLES%
</head>
<body></body>
</html>
