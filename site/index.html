<!doctype html>
<html lang="en">
<head>
  <meta charset="utf-8">
  <meta name="viewport" content="width=device-width, initial-scale=1">
  <meta name="description" content="The shop opens in a minute, and the window dresser has resorted to throwing.">
  <link rel="icon" href="/icon.svg">
  <title>Mannequins Before Opening</title>
  %SCRIPTS%
  %STYLES%
</head>
<body></body>
</html>
