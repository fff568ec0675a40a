<!doctype html>
<html lang="en">
<head>
  <meta charset="utf-8">
  <meta name="viewport" content="width=device-width, initial-scale=1">
  <title>Thirty Years of Potholes</title>
  <meta name="description" content="Two towns with the same streets, winters and money. One seals early, and one fixes the worst first.">
  <link rel="icon" href="cone.svg">
  %SCRIPTS%
  %STYLES%
</head>
<body></body>
</html>
