<!doctype html>
<html lang="en">
<head>
  <meta charset="utf-8">
  <meta name="viewport" content="width=device-width, initial-scale=1">
  <title>Sailing Toward the Wind</title>
  <meta name="description" content="Trim a jangada’s sail, lower its centerboard, and find out why the quickest way upwind points well away from the wind.">
  <link rel="icon" href="/icon.svg">
  %SCRIPTS%
  %STYLES%
</head>
<body></body>
</html>
