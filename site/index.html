<!doctype html>
<html lang="en">
<head>
  <meta charset="utf-8">
  <meta name="viewport" content="width=device-width, initial-scale=1">
  <title>Keep the Group Together</title>
  <meta name="description" content="Lead a line of tourists through revolving doors that chop it into pieces.">
  <meta name="theme-color" content="#241b35">
  <link rel="icon" href="/umbrella.svg">
  %SCRIPTS%
  %STYLES%
</head>
<body></body>
</html>
