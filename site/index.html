<!doctype html>
<html lang="en">
<head>
  <meta charset="utf-8">
  <meta name="viewport" content="width=device-width, initial-scale=1">
  <meta name="description" content="An auction game in which dice decide afterward when the bidding really ended.">
  <meta name="theme-color" content="#21161c">
  <title>Before the Sand Returns</title>
  <link rel="icon" href="/icon.svg">
  %SCRIPTS%
  %STYLES%
</head>
<body></body>
</html>
