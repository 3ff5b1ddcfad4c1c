<!doctype html>
<html lang="en">
<head>
  <meta charset="utf-8">
  <meta name="viewport" content="width=device-width, initial-scale=1">
  <title>Broken Fairy Rings</title>
  <meta name="description" content="A puzzle: work out where and when each fairy ring began, from the arcs of mushrooms that are left.">
  <link rel="icon" href="icon.svg">
  %SCRIPTS%
  %STYLES%
</head>
<body></body>
</html>
