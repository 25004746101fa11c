<!doctype html>
<html lang="en">
<head>
  <meta charset="utf-8">
  <meta name="viewport" content="width=device-width, initial-scale=1">
  <meta name="format-detection" content="telephone=no">
  <title>Kettle Roster</title>
  %SCRIPTS%
  %STYLES%
</head>
<body></body>
</html>
