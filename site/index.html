<!doctype html>
<html lang="en">
<head>
  <meta charset="utf-8">
  <meta name="viewport" content="width=device-width, initial-scale=1">
  <meta name="description" content="Wire a dialog mockup for Tab and the arrow keys, and find its traps and unreachable controls in every mode.">
  <title>Keyboard Focus Wiring</title>
  %SCRIPTS%
  %STYLES%
</head>
<body></body>
</html>
