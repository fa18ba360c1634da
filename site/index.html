<!doctype html>
<html lang="en">
<head>
  <meta charset="utf-8">
  <meta name="viewport" content="width=device-width, initial-scale=1">
  <title>Down Past the Choughs</title>
  <meta name="description" content="Bound down a sea cliff on a rope, and count the nests without flushing a bird.">
  %SCRIPTS%
  %STYLES%
</head>
<body></body>
</html>
