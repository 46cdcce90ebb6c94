<!doctype html>
<html lang="en">
<head>
  <meta charset="utf-8">
  <meta name="viewport" content="width=device-width, initial-scale=1">
  <title>Messages That Meet a Runner</title>
  %SCRIPTS%
  %STYLES%
</head>
<body></body>
</html>
