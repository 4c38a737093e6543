<!doctype html>
<html lang="en">
<head>
  <meta charset="utf-8">
  <meta name="viewport" content="width=device-width, initial-scale=1">
  <title>Where My Paintings Hang</title>
  <link rel="icon" href="/hillside.svg">
  %SCRIPTS%
  %STYLES%
</head>
<body></body>
</html>
