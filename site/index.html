<!doctype html>
<html lang="en">
<head>
  <meta charset="utf-8">
  <meta name="viewport" content="width=device-width, initial-scale=1">
  <title>Who Is Chasing Whom</title>
  <meta name="description" content="Every dog in the park is chasing another. Redirect the chase, and get each one back to its owner.">
  %SCRIPTS%
  %STYLES%
</head>
<body></body>
</html>
