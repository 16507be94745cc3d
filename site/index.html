<!doctype html>
<html lang="en">
<head>
  <meta charset="utf-8">
  <meta name="viewport" content="width=device-width, initial-scale=1">
  <title>Panic on the Rim</title>
  <meta name="description" content="Two hundred tiny citizens try to balance a spinning clay bowl, and the newspaper blames one of them.">
  %SCRIPTS%
  %STYLES%
</head>
<body></body>
</html>
