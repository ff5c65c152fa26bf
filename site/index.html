<!doctype html>
<html lang="en">
<head>
  <meta charset="utf-8">
  <meta name="viewport" content="width=device-width, initial-scale=1">
  <meta name="description" content="Rebuild a stained-glass crossword from loose, numbered panes.">
  <meta name="theme-color" content="#171210">
  <link rel="icon" href="/icon.svg">
  <title>The Numbered Panes</title>
  %SCRIPTS%
  %STYLES%
</head>
<body></body>
</html>
