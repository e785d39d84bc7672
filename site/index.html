<!doctype html>
<html lang="en">
<head>
  <meta charset="utf-8">
  <meta name="viewport" content="width=device-width, initial-scale=1">
  <title>Witness at the Puppet Show</title>
  <meta name="description" content="Watch a sausage theft, hear it retold, and find out which invented details you now remember seeing.">
  %SCRIPTS%
  %STYLES%
</head>
<body></body>
</html>
