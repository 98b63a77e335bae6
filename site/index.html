<!doctype html>
<html lang="en">
<head>
  <meta charset="utf-8">
  <meta name="viewport" content="width=device-width, initial-scale=1">
  <title>Mud Pots Spell Together</title>
  <meta name="description" content="Give three bubbling mud pots words to repeat, and hear a chord whenever they spell another by accident.">
  <link rel="icon" href="/icon.svg">
  %SCRIPTS%
  %STYLES%
</head>
<body></body>
</html>
