<!doctype html>
<html lang="en">
<head>
  <meta charset="utf-8">
  <meta name="viewport" content="width=device-width, initial-scale=1">
  <title>Thank You for the Socks</title>
  <meta name="description" content="Arrange word magnets into a thank-you note that delights your aunt, without a single false statement.">
  <link rel="icon" href="/presents/socks.svg">
  %SCRIPTS%
  %STYLES%
</head>
<body></body>
</html>
