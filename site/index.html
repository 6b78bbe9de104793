<!doctype html>
<html lang="en">
<head>
  <meta charset="utf-8">
  <meta name="viewport" content="width=device-width, initial-scale=1">
  <title>The Backward Furrow</title>
  <meta name="description" content="An ox ploughs sentences back and forth, and whatever sprouts from the mirrored rows lives in reverse.">
  %SCRIPTS%
  %STYLES%
</head>
<body></body>
</html>
