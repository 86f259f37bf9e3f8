<!doctype html>
<html lang="en">
<head>
  <meta charset="utf-8">
  <meta name="viewport" content="width=device-width, initial-scale=1">
  <title>The Tailorbird’s Apprenticeship</title>
  <meta name="description" content="Grow leaves and fibers for a young bird who sews her own nest, and watch her stitches improve.">
  <link rel="icon" href="/icon.svg">
  %SCRIPTS%
  %STYLES%
</head>
<body></body>
</html>
