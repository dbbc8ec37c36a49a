<!doctype html>
<html lang="en">
<head>
  <meta charset="utf-8">
  <meta name="viewport" content="width=device-width, initial-scale=1">
  <title>Every Sign Points Home</title>
  <meta name="description" content="A puzzle of night guardians, painted shop signs and a thief who is lost in Porto-Novo.">
  <link rel="icon" href="icon.svg">
  %SCRIPTS%
  %STYLES%
</head>
<body></body>
</html>
