<!doctype html>
<html lang="en">
<head>
  <meta charset="utf-8">
  <meta name="viewport" content="width=device-width, initial-scale=1">
  <meta name="description" content="Throw a ball above a pool whose reflection is slightly wrong. Whatever either ball hits turns them both.">
  <meta name="theme-color" content="#0c1224">
  <link rel="icon" href="/icon.svg">
  <title>The Ball in the Well</title>
  %SCRIPTS%
  %STYLES%
</head>
<body></body>
</html>
