<!doctype html>
<html lang="en">
<head>
  <meta charset="utf-8">
  <meta name="viewport" content="width=device-width, initial-scale=1">
  <title>Chimes from One Pipe</title>
  <meta name="description" content="Design a wind chime for the pipe that you have, hear it in a breeze, and get a plan to cut and hang it.">
  <link rel="icon" href="/icon.svg">
  %SCRIPTS%
  %STYLES%
</head>
<body></body>
</html>
