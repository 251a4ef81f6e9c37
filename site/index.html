<!doctype html>
<html lang="en">
<head>
  <meta charset="utf-8">
  <meta name="viewport" content="width=device-width, initial-scale=1">
  <title>Diamonds in the Ice Bucket</title>
  <meta name="description" content="Keep your eyes on the diamonds as they swirl among identical ice cubes. How many can you follow, and how fast?">
  <meta name="theme-color" content="#07161b">
  <link rel="icon" href="/icon.svg" type="image/svg+xml">
  %SCRIPTS%
  %STYLES%
</head>
<body></body>
</html>
